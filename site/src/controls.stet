// The choices that the player makes about the mud.
import icons { Icon }
import ./choices
import ./clearing
import ./commands
import ./mud/strokes { Tool }
import ./mud/water { saturated, softens_at }
import ./play
import ./sound
import ./stage

table Mix | label: Str | advice: Str {
  stiff   | "Stiff"    | "Stays where it's put. Good for thin towers, and for the wall."
  creamy  | "Creamy"   | "Trickles a little, and builds tapering spires."
  runny   | "Runny"    | "Runs down the sides, and makes a broad footing."
  slurry  | "Slurry"   | "Puddles, and soaks set mud until it's soft again."
}

table mix_of(units: Int) -> Mix {
  480..=579 => :stiff
  580..=739 => :creamy
  740..=879 => :runny
  else      => :slurry
}

pub view Tools() {
  <div class="tools" role="group" aria-label="Tools">
    <ToolButton tool={:dribble} data-tip="Drip mud from your fingers" data-tip-keys="D">
      <Icon name={icons.hand}/>"Dribble"
    </ToolButton>
    <ToolButton tool={:carve} data-tip="Cut mud away" data-tip-keys="C">
      <Icon name={icons.slice}/>"Carve"
    </ToolButton>
    <ToolButton tool={:moisten} data-tip="Soften mud with water" data-tip-keys="M">
      <Icon name={icons.pipette}/>"Moisten"
    </ToolButton>
    <button
      data-tip="Undo the last stroke"
      data-tip-keys="Z"
      disabled={not play.can_take_back}
      on.click={play.perform(:take_back)}
    >
      <Icon name={icons.undo_2}/>"Take back"
    </button>
  </div>
}

view ToolButton(tool: Tool, children: view(), ...button) {
  <button aria-pressed={choices.tool == tool} on.click={choices.set_tool(tool)} ...>
    children()
  </button>
}

pub view Sliders() {
  live mix = mix_of(choices.runniness)

  <section class="sliders">
    <label>
      <span>
        <b>"Runniness"</b><span id="mix">"{@mix.label}, {choices.runniness} units a blob"</span>
      </span>
      <input
        type="range"
        class="runniness"
        aria-label="Runniness"
        min={softens_at}
        max={saturated}
        step={commands.runniness_step}
        value={choices.runniness}
        on.input={choices.set_runniness(value)}
      />
      <small>{@mix.advice}</small>
    </label>
    <label>
      <span>
        <b>"Pace"</b><span id="pace">"{choices.pace.with_noun("blob", "blobs")} a second"</span>
      </span>
      <input
        type="range"
        aria-label="Pace"
        min="1"
        max="20"
        value={choices.pace}
        on.input={choices.set_pace(value)}
      />
    </label>
  </section>
}

pub view Actions() {
  <div class="actions">
    <button
      data-tip="Shake whatever is soft"
      data-tip-keys="T"
      on.click={play.perform(play.tap_in_middle)}
    >
      <Icon name={icons.vibrate}/>"Tap the ledge"
    </button>
    <button
      data-tip="Show the soft mud in blue"
      data-tip-keys="W"
      aria-pressed={choices.is_tinted}
      on.click={choices.toggle_tint()}
    >
      <Icon name={icons.droplets}/>"Tint the wet"
    </button>
    <button
      class="flip"
      data-tip="Mirror the castle, left to right"
      data-tip-keys="F"
      disabled={not play.can_flip}
      on.click={play.perform(:flip)}
    >
      <Icon name={icons.flip_vertical_2}/>"Flip"
    </button>
    <button
      class="swallows"
      disabled={not play.stock.can_nest and not play.birds.are_building}
      on.click={play.perform(:toggle_swallows)}
    >
      <Icon name={icons.bird}/>
      if play.birds.are_building {
        "Shoo the swallows"
      } else if play.stock.has_nest {
        "The nest is finished"
      } else {
        "Call the swallows"
      }
    </button>
  </div>
}

pub view Toolbar() {
  <div class="toolbar">
    <button
      class="ghost"
      aria-label="Clear"
      disabled={play.stock.tally.poured == 0 and play.stock.tally.soft + play.stock.tally.set == 0}
      on.click={clearing.clear_ledge()}
    >
      <Icon name={icons.trash_2}/><span class="wide-only">"Clear"</span>
    </button>
    <button class="ghost" aria-label="Save a picture" on.click={stage.take_picture()}>
      <Icon name={icons.camera}/><span class="wide-only">"Save a picture"</span>
    </button>
    <button
      class="ghost icon"
      aria-label="Mute"
      data-tip="Mute"
      aria-pressed={sound.is_muted}
      on.click={sound.toggle()}
    >
      <Icon name={if sound.is_muted { icons.volume_x } else { icons.volume_2 }}/>
    </button>
    <button
      class="ghost icon"
      aria-label="How it works"
      data-tip="How it works"
      data-tip-keys="?"
      on.click={commands.open_help()}
    >
      <Icon name={icons.circle_question_mark}/>
    </button>
  </div>
}
