// The panel that says what can be done, and counts the packets.
import icons { Icon }
import extra/data_table
import ./game
import ./ledger { Line }
import ./limits { Limits }
import ./seas

pub view GuidePanel(limits: Limits) {
  <section class="panel guide" aria-label="Guide">
    <ul>
      if limits.may_place {
        <li><Icon name={icons.lightbulb}/>"Tap the belly to place lamps"</li>
      }
      if limits.has_silt() {
        <li><Icon name={icons.droplets}/>"Press the water to pour silt"</li>
      }
      if limits.may_move_clouds {
        <li><Icon name={icons.cloud_sun}/>"Drag a cloud over the sun"</li>
      }
      if limits.may_drag_fish {
        <li><Icon name={icons.fish}/>"Drag the fish to another depth"</li>
      }
    </ul>
    <label>
      <input
        type="checkbox"
        role="switch"
        checked={seas.shows_packets}
        on.change={seas.show_packets(checked)}
      />
      "Show the packets"
    </label>
    <details>
      <summary>"Count the packets"</summary>
      <Ledger lines={game.counted}/>
    </details>
  </section>
}

view Ledger(lines: List<Line>) {
  live columns = [
    data_table.column("fate", "Packets", sortable: false),
    data_table.column("red", "Red", sortable: false, numeric: true),
    data_table.column("green", "Green", sortable: false, numeric: true),
    data_table.column("blue", "Blue", sortable: false, numeric: true),
  ]
  live table = data_table.table(lines, line => line.fate, @columns)

  <data_table.Table table={@table} label="Packets of light" cards={false} class="ledger">
    view cell(line, field) {
      match field {
        "red" => "{line.red.with_commas()}"
        "green" => "{line.green.with_commas()}"
        "blue" => "{line.blue.with_commas()}"
        else => "{line.fate}"
      }
    }
  </data_table.Table>
}
