// What the player has chosen. None of it is saved.
import ./mud/hand { Pace }
import ./mud/strokes { Tool }
import ./mud/water { Runniness }

pub var tool = Tool.dribble
pub var runniness: Runniness = 660
pub var pace: Pace = 7
pub var is_tinted = false

// This choice is made in the browser's settings, and is read once, as the page opens.
pub var wants_calm = Window.matches_media("(prefers-reduced-motion: reduce)")

pub fn set_tool(chosen: Tool) { @tool = chosen }
pub fn set_runniness(units: Runniness) { @runniness = units }
pub fn set_pace(blobs_a_second: Pace) { @pace = blobs_a_second }
pub fn toggle_tint() { @is_tinted = not @is_tinted }
