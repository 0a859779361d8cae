// What the tables share.
import avatar { Avatar }
import extra/data_table

// One page is enough for the longest course.
pub const whole_table = data_table.Query { page_size: 250 }

// A column whose cells the table's own view draws, and which therefore doesn't sort.
pub fn column(name: Str, label: Str) -> data_table.Column {
  data_table.column(name, label, cell_class: "wrap", has_data: false)
}

pub view TwoLines(main: Str, note: Str = "", ...div) {
  <div class="two-lines" ...>
    <span>{main}</span>
    if not note.is_empty() { " " <small>{note}</small> }
  </div>
}

pub view Runner(name: Str, note: Str = "", me: Text?) {
  <div class="runner" class.me={me == name}>
    <Avatar name={name} class="wide-only"/>
    <TwoLines main={name} note={note}/>
  </div>
}
