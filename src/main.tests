// What the scenes share. They're in scenes/, with a file for each subject, and they run the real
// main on a simulated network, disk and clock.
import server/scenarios { write_bytes }

with scenarios

// ## Lines and replies that several tests use

pub const old_g = "OK 6.6743e-11 +- 1.5e-15 [kg^-1 m^3 s^-2]"
pub const new_g = "OK 6.6746e-11 +- 1e-15 [kg^-1 m^3 s^-2]"
pub const measure_new_g = "MEASURE G = 6.6746e-11 +- 1e-15 [m^3/kg/s^2]"
pub const older_alpha = "MEASURE alpha = 7.2973525693e-3 +- 1.1e-12"
pub const newer_neutron = "MEASURE Ar_n = 1.0086649165 +- 3e-10"

pub const unknown_command = "ERR command there's no such command, and HELP lists them"
pub const line_too_long = "ERR limit a line may have 4096 bytes"
pub const no_edition_chosen = "ERR state choose an edition and units first, as in USE latest SI"
pub const wrong_token = "ERR denied that isn't a curator's token"
pub const no_draft = "ERR state that needs a draft, which REVISE starts"
pub const has_draft_already = "ERR state PUBLISH or DISCARD your draft first"
pub const unreviewed = "ERR state PREVIEW the draft as it is now first"
pub const stale = "ERR stale only the latest edition can be revised, and that's now 2"

pub fn warning_of(count: Int) -> Text {
  lines = if count == 1 { "1 line was" } else { "{count} lines were" }
  "ERR state {lines} refused, so send PUBLISH again if the draft is right"
}

// ## Talking to the server

pub fn token_of(curator: Str) -> Text { "{curator}-0123456789abcdef" }

pub fn with_settings(settings: [Str], scenario: fn()) {
  scenarios.run(main, settings: ["--listen", "127.0.0.1:8090"] + settings, scenario)
}

pub fn with_server(scenario: fn()) {
  with_settings(["CURATORS=ann:{token_of("ann")},bo:{token_of("bo")}"], scenario)
}

// Sends a request on the named connection, which stays open. Returns the reply, which is empty if
// there wasn't one.
pub fn send(connection: Str, request: Str) -> Text {
  write_bytes(connection, "{request}\n", 10s).bytes().utf8_lossy().trim_end()
}

// Returns the first two words of each line.
pub fn outline(reply: Str) -> List<Text> {
  reply.lines().map(line => line.words().list()[..2].join(" "))
}

// Returns the curator and the title of each edition after the first.
pub fn revisions(connection: Str) -> List<Text> {
  send(connection, "EDITIONS").lines()[2..].map(line => line.words().list()[2..].join(" "))
}

// ## Drafts

// Starts a draft that has these changes, on a connection named for the curator.
pub fn start_draft(curator: Str, changes: [Str], edition: Int = 1, system: Str = "SI") {
  expect send(curator, "USE {edition} {system}") == "OK edition {edition} {system}"
  expect send(curator, "REVISE {token_of(curator)}") == "OK revising edition {edition} as {curator}"
  for change in changes { expect send(curator, change) == "OK drafted" }
}

// "ann" begins with a draft of edition 1 that has these changes.
pub fn with_draft(changes: [Str], scenario: fn()) {
  with_server(() => {
    start_draft("ann", changes)
    scenario()
  })
}

// Leaves the curator with a draft in which G has changed, and that's ready to publish.
pub fn review_new_g(curator: Str) {
  start_draft(curator, [measure_new_g])
  expect send(curator, "PREVIEW").starts_with("LINES 4\n")
}

// Has ann publish the changes as the next edition, and returns their preview.
pub fn publish(changes: [Str]) -> Text {
  latest = revisions("ann").size + 1
  start_draft("ann", changes, edition: latest)
  shown = send("ann", "PREVIEW")
  expect send("ann", "PUBLISH next") == "OK published edition {latest + 1}"
  shown
}
