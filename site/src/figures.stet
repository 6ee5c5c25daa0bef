// The readings: how the castle stands, and where its water has gone.
import ./mud/stock { Stock }
import ./mud/strokes { Tool }
import ./mud/tally { Tally }
import ./mud/water { Moisture, sets_at, softens_at }

pub view Castle(tally: Tally) {
  <dl class="castle">
    <div><dt>"Tallest"</dt><dd>"{(tally.tallest_spire / 10.0).to_fixed(1)} cm"</dd></div>
    <div><dt>"Soft"</dt><dd>{tally.soft.with_commas()}</dd></div>
    <div><dt>"Set"</dt><dd>{tally.set.with_commas()}</dd></div>
    <div><dt>"Blobs left"</dt><dd>{tally.blobs_left.with_commas()}</dd></div>
  </dl>
}

pub view Ledger(tally: Tally) {
  <section class="ledger">
    <h2>"Where the water is"</h2>
    <div class="shares" aria-hidden="true">
      <span class="in-mud" style.flex-grow={tally.in_mud}></span>
      <span class="drained" style.flex-grow={tally.drained}></span>
      <span class="evaporated" style.flex-grow={tally.evaporated}></span>
    </div>
    <dl>
      <div class="in-mud"><dt>"In the mud"</dt><dd>{tally.in_mud.with_commas()}</dd></div>
      <div class="drained"><dt>"Drained"</dt><dd>{tally.drained.with_commas()}</dd></div>
      <div class="evaporated"><dt>"Evaporated"</dt><dd>{tally.evaporated.with_commas()}</dd></div>
      <div class="total"><dt>"Units poured"</dt><dd>{tally.poured.with_commas()}</dd></div>
    </dl>
  </section>
}

// Explains the tint, and reads the blob that's being pointed at.
pub view Legend(blob: Moisture?) {
  <div class="legend">
    <div class="ramp"><span>"Set"</span><span>"Soft"</span></div>
    <small>"Sets at {sets_at} units, and softens at {softens_at}."</small>
    <output aria-live="off">
      if blob is some(found) {
        "This blob: {found.units.with_noun("unit", "units")}, {if found.is_set { "set" } else { "soft" }}"
      } else {
        "Point at a blob to read it."
      }
    </output>
  </div>
}

table dribbling_hint(
  has_mud: Bool,
  is_out_of_room: Bool,
  has_dribbled: Bool,
  is_soggy: Bool,
) -> Str {
  false | _    | _     | _    => "That's all the mud there is. Carve some away, or clear the ledge."
  _     | true | _     | _    => "This tower has reached the top, so the hand has no room to drip."
  _     | _    | false | _    => "Press and hold above the ledge to dribble."
  _     | _    | _     | true => "That's staying soft inside. Tap the ledge, and see it tremble."
  _     | _    | _     | _    => "Go slowly, and let the pile drink each blob's water."
}

pub view Hint(tool: Tool, stock: Stock, has_dribbled: Bool) {
  live has_mud = stock.tally.blobs_left > 0

  <p class="hint" class.first={tool == :dribble and not has_dribbled} role="status">
    match tool {
      :dribble => "{dribbling_hint(@has_mud, stock.is_out_of_room, has_dribbled, stock.is_soggy)}"
      :carve => "Press or drag to carve mud away. Whatever you cut off falls."
      :moisten => "Press and hold on mud to moisten it until it's soft."
    }
  </p>
}
