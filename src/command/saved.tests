// The exact reports that tests expect. A test first checks the lines that its title is about, and
// then compares the whole report with one of these.
const reports = embed "reports/"

pub fn saved_report(name: Str) -> Text {
  (_, bytes) = reports.first_where(((file, _)) => file == "{name}.txt")
    else panic("there's no reports/{name}.txt")
  bytes.utf8_lossy()
}
