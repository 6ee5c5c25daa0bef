import site
import widgets/toasts
import widgets/tooltips
import ./choices
import ./commands { Help }
import ./controls { Actions, Sliders, Toolbar, Tools }
import ./figures { Castle, Hint, Ledger, Legend }
import ./play
import ./speaker { Speaker, WebAudio }
import ./stage { Stage }

const config = site.Config { base: "./", wasm: ["site/src/picture/patch"] }

with Speaker = WebAudio {}

view Page() {
  <main on.keydown={commands.press(event)}>
    <header>
      <h1>"Dribbles of Wet Mud"</h1>
      <Toolbar/>
    </header>
    <div class="stage">
      <Stage/>
      <Hint tool={choices.tool} stock={play.stock} has_dribbled={play.has_dribbled}/>
      if choices.is_tinted { <Legend blob={play.pointed_blob}/> }
    </div>
    <aside>
      <Tools/>
      <Sliders/>
      <Actions/>
      <Castle tally={play.stock.tally}/>
      <Ledger tally={play.stock.tally}/>
    </aside>
    <Help/>
    <tooltips.Tooltips/>
    <toasts.ToastList/>
  </main>
}
