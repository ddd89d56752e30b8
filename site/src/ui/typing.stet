// What a key or a paste did to a field's text.

pub type Edit = added | erased | replaced

pub fn edit_between(before: Str, after: Str) -> Edit {
  kept_start = before.common_prefix(after).size
  kept = kept_start + before[kept_start..].common_suffix(after[kept_start..]).size
  if kept == before.size { :added } else if kept == after.size { :erased } else { :replaced }
}

expect [edit_between("", "a"), edit_between("aa", "aaa"), edit_between("Zo Bell", "Zoë Bell")]
  == [:added, :added, :added]

expect [edit_between("a", ""), edit_between("Zoë Bell", "Zell")] == [:erased, :erased]
expect [edit_between("Zoë", "Zoé"), edit_between("ab", "xaxb")] == [:replaced, :replaced]
