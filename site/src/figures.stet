// The readings: how the castle stands, and where its water has gone.
import ./mud/tally { Tally }
import ./mud/water { Moisture, sets_at, softens_at }

pub view Castle(tally: Tally) {
  <dl class="castle">
    <div><dt>"Tallest"</dt><dd>"{(tally.tallest_spire / 10.0).to_fixed(1)} cm"</dd></div>
    <div><dt>"Soft"</dt><dd>{tally.soft.with_commas()}</dd></div>
    <div><dt>"Set"</dt><dd>{tally.set.with_commas()}</dd></div>
    <div><dt>"Blobs left"</dt><dd>{tally.blobs_left.with_commas()}</dd></div>
  </dl>
}

pub view Ledger(tally: Tally) {
  <section class="ledger">
    <h2>"Where the water is"</h2>
    <div class="shares" aria-hidden="true">
      <span class="in-mud" style.flex-grow={tally.in_mud}></span>
      <span class="drained" style.flex-grow={tally.drained}></span>
      <span class="evaporated" style.flex-grow={tally.evaporated}></span>
    </div>
    <dl>
      <div class="in-mud"><dt>"In the mud"</dt><dd>{tally.in_mud.with_commas()}</dd></div>
      <div class="drained"><dt>"Drained"</dt><dd>{tally.drained.with_commas()}</dd></div>
      <div class="evaporated"><dt>"Evaporated"</dt><dd>{tally.evaporated.with_commas()}</dd></div>
      <div class="total"><dt>"Units poured"</dt><dd>{tally.poured.with_commas()}</dd></div>
    </dl>
  </section>
}

// Explains the tint, and reads the blob that's being pointed at.
pub view Legend(blob: Moisture?) {
  <div class="legend">
    <div class="ramp"><span>"Set"</span><span>"Soft"</span></div>
    <small>"Sets at {sets_at} units, and softens at {softens_at}."</small>
    <output aria-live="off">
      if blob is some(found) {
        "This blob: {found.units.with_noun("unit", "units")}, {if found.is_set { "set" } else { "soft" }}"
      } else {
        "Point at a blob to read it."
      }
    </output>
  </div>
}

table hint_for(has_mud: Bool, has_dribbled: Bool, is_soggy: Bool) -> Str {
  false | _     | _    => "That's all the mud there is. Clear the ledge to start again."
  _     | false | _    => "Press and hold above the ledge to dribble."
  _     | _     | true => "That's staying soft inside. Tap the ledge, and see it tremble."
  _     | _     | _    => "Go slowly, and let the pile drink each blob's water."
}

pub view Hint(tally: Tally, has_dribbled: Bool, is_soggy: Bool) {
  <p class="hint" class.first={not has_dribbled} role="status">
    {hint_for(tally.blobs_left > 0, has_dribbled, is_soggy)}
  </p>
}
