import icons { Icon }
import widgets/menus
import ../class_file
import ../keepsakes { cast_list, mounted_print }
import ./age
import ./camera
import ./desk

pub view SaveMenu(on.print_album) {
  <menus.Menu class="ghost">
    view label() { <Icon name={icons.download}/>"Save" }
    <menus.MenuItem on.click={save_class()}>"The class, as a file to open again"</menus.MenuItem>
    <menus.MenuItem on.click={save_photograph()}>
      "The photograph at {age.showing}, as SVG"
    </menus.MenuItem>
    <menus.MenuItem on.click={save_cast_list()}>"The cast list, with your notes"</menus.MenuItem>
    <menus.MenuItem on.click={on.print_album()}>"Print the album"</menus.MenuItem>
  </menus.Menu>
}

fn save_class() {
  Files.download(Files.from_bytes("class.json", "application/json", class_file.write(desk.book)))
}

fn save_photograph() {
  file = mounted_print(desk.book, camera.photograph)
  Files.download(Files.from_bytes("class-at-{age.showing}.svg", "image/svg+xml", file))
}

fn save_cast_list() {
  Files.download(Files.from_bytes("cast-list.txt", "text/plain", cast_list(desk.book)))
}
