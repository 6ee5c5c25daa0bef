import site
import widgets/toasts
import widgets/tooltips
import ./commands { Help }
import ./controls { Actions, Sliders, Toolbar, Tools }
import ./figures { Castle, Hint, Ledger, Legend }
import ./play
import ./speaker { Speaker, WebAudio }
import ./stage { Stage }

const config = site.Config { base: "./", wasm: ["site/src/picture/patch"] }

with Speaker = WebAudio {}

view Page() {
  <main on.keydown={commands.press(event)}>
    <header>
      <h1>"Dribbles of Wet Mud"</h1>
      <Toolbar/>
    </header>
    <div class="stage">
      <Stage/>
      <Hint
        tool={play.chosen_tool}
        tally={play.tally}
        is_out_of_room={play.is_out_of_room}
        has_dribbled={play.has_dribbled}
        is_soggy={play.is_soggy}
      />
      if play.is_tinted { <Legend blob={play.pointed_blob}/> }
    </div>
    <aside>
      <Tools/>
      <Sliders/>
      <Actions/>
      <Castle tally={play.tally}/>
      <Ledger tally={play.tally}/>
    </aside>
    <Help/>
    <tooltips.Tooltips/>
    <toasts.ToastList/>
  </main>
}
