// How a name is invented, how one reads, and why one can be refused.
import random
import unicode
import ./pupil { Name, Nature }

const girls = words("""
  Ada Agnes Amara Anouk Asha Beatrix Bridget Carmen Cecily Clara Constance Daphne Delia Dilys
  Dora Edith Elsie Enid Esme Farah Flora Freya Greta Harriet Hazel Hester Ida Imani Ines Iris Ivy
  Josie Juno Keiko Leila Lois Lotte Mabel Maeve Margot Marisol Mei Mina Miriam Nadia Nell Noor
  Odile Olive Orla Pearl Petra Priya Queenie Rosa Ruth Sadie Sylvie Tabitha Thea Una Vera Willa
  Winnie Yara Zelda Zora
  """)

const boys = words("""
  Abel Alfie Ambrose Anders Anil Arthur Barnaby Basil Bruno Caspar Cecil Clement Cormac Cyrus
  Desmond Dev Edmund Elias Emeka Ezra Felix Fergus Gideon Gus Hamish Hector Hugo Idris Isaac Ivor
  Jasper Jonah Kenji Kit Kofi Laszlo Leon Linus Malcolm Mateo Milo Monty Ned Nico Omar Oscar Otis
  Percy Quentin Rafi Ralph Reuben Rufus Sami Silas Stanley Tariq Theo Tobias Victor Walter Wilf
  Winston Xavier Yusuf
  """)

const surnames = words("""
  Abara Achterberg Adeyemi Amory Ashdown Banerjee Bellamy Birtle Blythe Bramwell Calloway Castell
  Chaudhry Cheng Crake Dacosta Dimmock Drabble Duarte Eberhart Ellery Fairlie Farrow Fenwick Finch
  Gallimore Garland Gorse Greaves Haddad Halloran Hartnell Hobday Ibarra Inchbald Ishida Jellicoe
  Juniper Kapoor Kestrel Kowal Lacey Larkin Lindqvist Loveday Lowrie Maddox Marchetti Mensah
  Merriman Mistry Moss Nakamura Nettles Novak Oakes Okafor Osei Pargeter Pascoe Pell Petrakis Pike
  Quarrie Quill Rahman Redfern Rook Rosen Sallow Santos Sayle Sparrow Stroud Tandy Thackray Tran
  Trelawney Tuck Underhay Usher Vance Varga Vickery Wainscot Whitlock Winslow Wren Yardley Zamora
  """)

fn words(text: Str) -> List<Text> { text.words().list().map(word => Text(word)) }

// Invents a name whose first name and surname are both new to the class. It isn't the whole
// name of anyone who has just `left`, either, or they would seem to have come back with a new face.
pub fn invent(nature: Nature, taken: [Name], left: [Name]) -> Name {
  claim not taken.has(result) and not left.has(result)

  var rng = random.new(nature.seed)
  listed = if nature.sex == :girl { girls } else { boys }
  first_names = listed.filter(word => not taken.any(name => name.starts_with("{word} ")))

  // Each list is longer than the largest class can use up, so some of it is always free.
  first = first_names[rng.below(first_names.size)]
  last_names = surnames.filter(word => not taken.any(name => name.ends_with(" {word}")))
  whole_names = last_names.map(last => "{first} {last}").filter_map(name => Name.of(name))
  free = whole_names.filter(name => not taken.has(name) and not left.has(name))
  free[rng.below(free.size)]
}

pub table NameRefusal | reason: Str {
  blank               | "A name can't be blank."
  too_long            | "That name is too long for the caption."
  semicolon           | "A name can't have a semicolon, since the caption uses those to part names."
  taken               | "Somebody in the class already has that name."
}

pub fn tidied(typed: Str) -> Text { unicode.words(typed).join(" ") }

const blank_braille = "\u{2800}"

// Two names that look alike in the caption are the same here, however they were typed.
pub fn as_read(name: Str) -> Text {
  var seen = ""
  for c in name.replace(blank_braille, " ").chars {
    if not unicode.is_default_ignorable(c) { seen.push_char(c) }
  }

  unicode.nfc(tidied(seen))
}
