// The table of dimensions, with a small drawing of each.
import fields
import locale
import extra/data_table { FilterOption }
import ../../share/disciplines { Discipline }
import ../../share/ranges { quantity }
import ../../share/status { Status }
import ../../src/summary { Summary }
import ./conflicts { conflicts_of }
import ./drawing { Thumbnail }
import ./findings { is_stack_up, not_heard_in_words }
import ./room { next_step, room_in_words }
import ./turns { headline }
import ./verdict { StatusBadge }

data Row {
  id: Text,
  name: Text,
  kind: Text,
  headline: Text,
  held_up: Text,
  not_heard: Text,
  status: Status,
  agreed: Text,
  room: Text,
}

Row is fields.Fields

pub view BoardTable(dimensions: [Summary]) {
  live statuses = Status.all.map(it => FilterOption { value: it.name, label: it.title })
  live columns = [
    data_table.column("name", "Dimension", also_shows: [
      "kind", "headline", "held_up", "not_heard",
    ]),
    data_table.column("status", "Status", filter: true, options: @statuses),
    data_table.column("drawing", "Limits", sortable: false, searchable: false, has_data: false),
    // These are in different units, so there's no order to put them in.
    data_table.column("agreed", "Agreed", sortable: false, numeric: true),
    data_table.column("room", "Room left", sortable: false, numeric: true),
  ]
  live table =
    data_table.table(dimensions.map(row_for), row => row.id, @columns, default_sort: "status")

  <div class="row">
    <data_table.Search table={@table} label="Search dimensions"/>
    <data_table.Filter table={@table} field="status"/>
    <p class="legend end">
      for discipline in Discipline.all { <span class="{discipline.name}">{discipline.title}</span> }
    </p>
  </div>
  <data_table.Table table={@table} label="Dimensions" class="board">
    view cell(row, field) {
      match field {
        "name" => {
          <a class="row-link" href="/dimensions/{row.id}">{row.name}</a>
          if not row.kind.is_empty() { " " <span class="badge kind">{row.kind}</span> }
          <small class="muted">{row.headline}</small>
          if not row.held_up.is_empty() { <small class="warning">{row.held_up}</small> }
          if not row.not_heard.is_empty() { <small class="warning">{row.not_heard}</small> }
        }
        "status" => <StatusBadge status={row.status}/>
        "drawing" => if dimensions.first_where(it => it.id == row.id) is some(found) {
          <Thumbnail dimension={found}/>
        }
        "agreed" => <span class="agreed" class.figure={row.status is :settled}>{row.agreed}</span>
        else => <span class="room">{row.room}</span>
      }
    }
  </data_table.Table>
  if @table.page_count > 1 { <data_table.Footer table={@table}/> }
}

fn row_for(dimension: Summary) -> Row {
  Row {
    id: dimension.id,
    name: dimension.details.name,
    kind: if is_stack_up(dimension) { "Stack-up" } else { "" },
    headline: headline(dimension),
    held_up: held_up_in_words(dimension),
    not_heard: not_heard_in_words(dimension) else "",
    status: dimension.status,
    agreed: agreed_in_words(dimension),
    room: room_or_gap(dimension),
  }
}

fn held_up_in_words(dimension: Summary) -> Text {
  if next_step(dimension) is :held_up(names, _) { "Held up by {locale.list(names)}" } else { "" }
}

fn agreed_in_words(dimension: Summary) -> Text {
  if dimension.agreed_span is some(span) { return span.in_words(dimension.unit) }
  agreed = dimension.agreement else return "–"
  range = agreed.range.in_words(dimension.unit)
  if agreed.is_reopened { "was {range}" } else { range }
}

// The gap is that of the conflict which the row's headline names.
fn room_or_gap(dimension: Summary) -> Text {
  if conflicts_of(dimension).first() is some(named) {
    return "gap of {quantity(named.gap(), dimension.unit)}"
  }

  room_in_words(dimension) else "–"
}
