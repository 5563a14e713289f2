import ./camp
import ./script as scripts

fn outcome(text: Str) -> List<Text> {
  lines = camp.play(scripts.parse(text))
  copy lines[(lines.find_where(line => line.starts_with("== After")) else panic("no report"))..]
}

fn without(text: Str, keywords: [Str]) -> Text {
  text.lines().filter(line => not keywords.has(line.cut(' ').0)).join("\n")
}

test "every runner has a name of their own" {
  expect scripts.parse(script(30, 1, 0, 0)).runners.size == 30
}

test "a camp begins with the noise that was asked for" {
  expect scripts.parse(script(1, 1, 35, 7)).steps[0] == :noise(35, 7)
}

test "the longest season ends within the calendar" {
  expect first_day.plus_days(416_000 * 7) is not none
}

// `play` itself panics if the devices disagree at the end.
test "a made-up camp plays through, and the same way each time" (seed: u32, noise: Percent) {
  text = script(2, 1, noise, seed)
  expect camp.play(scripts.parse(text)) == camp.play(scripts.parse(script(2, 1, noise, seed)))
}

test "once all devices have met, no run is still arriving" (seed: u32, noise: Percent) {
  expect not outcome(script(2, 1, noise, seed)).any(line => line.contains("still arriving"))
}

// Corrections are left out, since what one covers depends on what its device had received.
test "drops, noise and crashes make no difference to the final report" (seed: u32, noise: Percent) {
  stormy = without(script(2, 1, noise, seed), ["delete", "name", "prefer", "distance"])
  expect outcome(stormy) == outcome(without(stormy, ["sync", "crash", "noise"]))
}

test "a camp trims runs, and undoes changes on their own device and on another" (seed: u32) {
  text = script(2, 2, 0, seed)
  played = camp.play(scripts.parse(text))
  trims = text.lines().count(line => line.starts_with("delete ") and line.contains("-phone "))
  expect trims >= 2 and played.count(line => line.contains("-phone deleted ")) == trims

  undos = played.filter(line => line.contains(" undid "))
  expect undos.size == text.lines().count(line => line.starts_with("undo "))
  expect 0 < undos.count(line => line.contains("-watch undid ")) < undos.size
}

test "a camp's undos take back its slips, and never the deletion of a ride" (seed: u32) {
  played = camp.play(scripts.parse("{script(2, 2, 0, seed)}changes kibet-watch kibet"))
  undos = played.filter(line => line.contains(" undid "))
  for line in played {
    [_, times, "kibet-watch", number, ..] = line.words().list() else continue
    if not number.ends_with(":") { continue }
    is_undone = undos.any(undo => undo.ends_with("kibet-watch {number.trim_suffix(":")}"))
    expect is_undone == times.starts_with("06:")
  }
}
