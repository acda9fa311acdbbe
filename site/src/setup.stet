// The dialog that starts a new game.
import icons { Icon }
import widgets/dialog
import ./navigation
import ./picture/ground { colors_of_ground, sketch_straw }
import ./ribbons
import ./rules/meadow { Meadow }
import ./rules/opponent { Level }
import ./session

pub view Setup(on.close) {
  var field = session.contest.meadow
  var rival = session.contest.rival

  fn start() {
    navigation.start_game(@field, @rival)
    on.close()
  }

  <dialog.Dialog aria-label="New game" class="setup" on.close={on.close()}>
    <form on.submit={start()}>
      <h2>"New game"</h2>
      <fieldset class="meadows">
        <legend>"Where has the crumb landed?"</legend>
        for choice in Meadow.all {
          <label class="choice">
            <input
              type="radio"
              name="meadow"
              aria-label={choice.title}
              checked={@field == choice}
              on.change={@field = choice}
            />
            <Sketch field={choice}/>
            <b>{choice.title}</b>
            <small>{choice.blurb}</small>
            if ribbons.best_on(choice) is some(level) {
              <span class="ribbon"><Icon name={icons.award}/>"Beat {level.title}"</span>
            }
          </label>
        }
      </fieldset>
      <fieldset class="rivals">
        <legend>"Who hauls for Poppy?"</legend>
        for level in Level.all {
          <Rival
            title={level.title}
            blurb={level.blurb}
            is_chosen={@rival == level}
            on.choose={@rival = level}
          />
        }
        <Rival
          title="A friend"
          blurb="Take turns on this screen."
          is_chosen={@rival is none}
          on.choose={@rival = none}
        />
      </fieldset>
      <footer>
        <button type="button" on.click={on.close()}>"Cancel"</button>
        <button class="primary">"Start"</button>
      </footer>
    </form>
  </dialog.Dialog>
}

view Rival(title: Str, blurb: Str, is_chosen: Bool, on.choose) {
  <label class="choice">
    <input
      type="radio"
      name="rival"
      aria-label={title}
      checked={is_chosen}
      on.change={on.choose()}
    />
    <b>{title}</b>
    <small>{blurb}</small>
  </label>
}

view Sketch(field: Meadow) {
  live crumb = field.crumb()
  live colors = colors_of_ground(field.ground)

  <svg viewBox="0 0 {meadow.width} {meadow.height}" aria-hidden="true">
    <rect width={meadow.width} height={meadow.height} fill="#{sketch_straw}"/>
    <rect x="1" width={meadow.width - 2} height={meadow.height} fill="#{@colors.sketch}"/>
    if @colors.sketch_glint is some(glint) {
      <path
        d="M1.6 7.8l1.6-1.6m-0.6 1.6l0.8-0.8M8.4 2.8l1.6-1.6m-0.6 1.6l0.8-0.8"
        stroke="#{glint}"
        stroke-width="0.2"
        stroke-linecap="round"
      />
    }
    for i, morsel in @crumb.morsels key i {
      cell = @crumb.pose.cell_of(morsel.offset)
      <rect
        x={cell.x}
        y={cell.y}
        width="1"
        height="1"
        rx="0.15"
        fill="#f6d58d"
        stroke="#b9752a"
        stroke-width="0.12"
      />
    }
    for i, cell in field.pebbles() key i {
      <rect x={cell.x} y={cell.y} width="1" height="1" rx="0.45" fill="#69717e"/>
    }
  </svg>
}
