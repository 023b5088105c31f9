// A small publisher, for the tests that run the program on a simulated machine.
import file_details
import io
import system { FsError }
import server/scenarios { main_host, read_file, remove_file, write_file }

const editions = """
  document,edition,published,status,file
  tax/vat.txt,1,2021-03-01,valid,vat-1
  tax/vat.txt,2,2022-03-01,valid,vat-2
  tax/vat.txt,3,2023-03-01,valid,vat-3
  trade/duty.txt,1,2021-03-01,valid,duty-1

  """

const packages = """
  package,document,start,end
  Tax,tax/vat.txt,,
  Trade,tax/vat.txt,,
  Trade,trade/duty.txt,,

  """

const licenses = """
  license,customer,package,start,end,terms
  A,acme,Tax,2021-01-01,2022-12-31,lasting
  B,acme,Trade,2023-01-01,2023-12-31,temporary

  """

// Each edition's contents are the name of its file.
pub fn write_catalog() {
  write_file("catalog/editions.csv", editions)
  write_file("catalog/packages.csv", packages)
  write_file("catalog/licenses.csv", licenses)
  for name in ["vat-1", "vat-2", "vat-3", "duty-1"] { write_file("catalog/{name}", name) }
}

pub fn add_row(name: Str, row: Str) { write_file("catalog/{name}", "{read_table(name)}{row}\n") }

pub fn write_pins(rows: [Str]) {
  write_file("catalog/pins.csv", "customer,document,edition,start,end\n{rows.join("\n")}\n")
}

pub fn withdraw(file: Str) {
  rows = read_table("editions.csv").replace("valid,{file}", "withdrawn,{file}")
  write_file("catalog/editions.csv", rows)
}

pub fn move_document(from: Str, to: Str) {
  write_file("catalog/editions.csv", read_table("editions.csv").replace("\n{from},", "\n{to},"))
  write_file("catalog/packages.csv", read_table("packages.csv").replace(",{from},", ",{to},"))
}

// The ways in which an edition's file can be lost or shut off, and what opening it then fails with.
pub table Loss      | reason: FsError {
  deleted           | :missing
  shut_off          | :denied
  now_a_folder      | :is_folder
  now_a_link        | :link
  now_a_pipe        | :not_file
  folder_now_a_file | :not_folder
  name_too_long     | :invalid
}

pub fn Loss.befall(self, file: Str) {
  remove_file("catalog/{file}")
  main_host().edit_disk(disk => disk.ignores_modes = false)
  main_host().run_function(() => {
    folder = io.Folder.open_to_edit("catalog")
    match self {
      :deleted | :name_too_long => {}
      :shut_off => {
        folder.save(file, file)
        file_details.set_metadata(folder, file, mode: 0)
      }
      :now_a_folder => folder.make_folders(file)
      :now_a_link => {
        folder.save("{file}.moved", file)
        file_details.make_symlink_below(folder, file, "{file}.moved")
      }
      :now_a_pipe => file_details.make_pipe("catalog/{file}", 0o600)
      :folder_now_a_file => folder.save(file, file)
    }
  })

  rename_file(file, @name_for(file))
}

// Gives the edition a good file again, under a new name.
pub fn Loss.mend(self, file: Str) {
  write_file("catalog/{file}.found", file)
  rename_file(@name_for(file), "{file}.found")
}

// The name that editions.csv has for a lost file.
fn Loss.name_for(self, file: Str) -> Text {
  match self {
    :folder_now_a_file => "{file}/text"
    :name_too_long => file.repeat(100)
    else => file
  }
}

fn rename_file(from: Str, to: Str) {
  write_file("catalog/editions.csv", read_table("editions.csv").replace(",{from}\n", ",{to}\n"))
}

// Returns "path=contents" for each file below a folder, in order.
pub fn files_in(folder: Str) -> List<Text> {
  main_host()
    .edit_disk(disk => {
      disk.files.filter_map(
        (path, bytes) => "{try path.strip_prefix("{folder}/")}={bytes.utf8_lossy()}"
      )
    })
    .sorted()
}

fn read_table(name: Str) -> Text {
  read_file("catalog/{name}") else panic("the catalog is written")
}
