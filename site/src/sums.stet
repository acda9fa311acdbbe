// The arithmetic of a heave: the totals against what's needed, and each hauler's part in them.
import fields
import extra/data_table
import ./picture/layout { Layout }
import ./rules/crew { Grip, Hauler }
import ./rules/crumb { Crumb }
import ./rules/effort { effort_of, pull_to_skid, pull_to_slide, total_effort, twist_to_turn }
import ./rules/meadow { Ground }
import ./words { way }

pub data Share { hauler: Text, village: Text, pull: Text, twist: Text }
pub Share is fields.Fields

// A size and its direction, such as "3 left".
fn signed(amount: Int, negative: Str, positive: Str) -> Text {
  if amount == 0 {
    "0"
  } else {
    "{amount.abs()} {if amount < 0 { negative } else { positive }}"
  }
}

fn share_of(hauler: Hauler, grips: [Grip], crumb: Crumb, layout: Layout) -> Share {
  idle = Share { hauler: hauler.title, village: hauler.village.name, pull: "no hold", twist: "0" }
  grip = grips.first_where(grip => grip.hauler == hauler) else return idle
  Share {
    ..idle,
    pull: "{hauler.strength} {way(grip.pull.facing(crumb.pose.facing), layout)}",
    twist: signed(effort_of(grip, crumb.pose).twist, "↺", "↻"),
  }
}

pub view Sums(title: Str, grips: List<Grip>, crumb: Crumb, ground: Ground, layout: Layout) {
  live total = total_effort(grips, crumb.pose)
  live pull = @total.pull.facing(layout.east)
  live to_slide = pull_to_slide(crumb.weight())
  live to_turn = twist_to_turn(crumb.weight())
  live shares = Hauler.all.map(hauler => share_of(hauler, grips, crumb, layout))
  live columns = [
    data_table.column("hauler", "Hauler", sortable: false, width: 80),
    data_table.column("pull", "Pull", sortable: false, width: 80),
    data_table.column("twist", "Twist", sortable: false, width: 80),
  ]
  live table = data_table.table(@shares, share => share.hauler, @columns, is_paged: false)

  <section class="sums">
    <h2>{title}</h2>
    <dl>
      <Gauge label="Across" amount={@pull.x} need={@to_slide} ends={("left", "right")}/>
      <Gauge label="Up, down" amount={@pull.y} need={@to_slide} ends={("up", "down")}/>
      <Gauge label="Twist" amount={@total.twist} need={@to_turn} ends={("↺", "↻")}/>
    </dl>
    <p class="needs">
      "At a weight of {crumb.weight()}, a twist of {@to_turn} turns it. "
      "Failing that, a pull of {@to_slide} slides it."
      if ground == :ice {
        " A pull of {pull_to_skid(crumb.weight())} makes it skid two cells."
      }
    </p>
    <data_table.Table table={@table} label="Each hauler's part" cards={false} class="shares">
      view cell(share, field) {
        if field == "hauler" {
          <b class={if share.village == "poppy" { "poppy" } else { "bluebell" }}>
            {share.hauler}
          </b>
        } else {
          "{@table.cell_text(share, field)}"
        }
      }
    </data_table.Table>
  </section>
}

// A needle that's in the middle at zero, and leaves the shaded band once the need is met.
view Gauge(label: Str, amount: Int, need: Int, ends: (Str, Str)) {
  live percent = (50.0 + 17.0 * F64(amount) / (F64(need) - 0.5)).clamp(3.0, 97.0)

  <div class="gauge" class.enough={amount.abs() >= need}>
    <dt>{label}</dt>
    <dd class="track" aria-hidden="true"><i style.left="{@percent}%"></i></dd>
    <dd class="amount">{signed(amount, ends.0, ends.1)}</dd>
  </div>
}
