import ./samples { warden }

test "an older row keeps its words and its history, and is searched without marks of layout" {
  at = Moment.epoch()
  proposal = Proposal { ..warden(1, 9), term: "War\u{ad}den", text: "Wäch\u{ad}ter" }
  (submitted, approved) = (Stamp { by: "tam", at }, Stamp { by: "ed", at })
  vetoed = Objection { by: "ada", at, reason: "No." }
  saved = RenderingV1 {
    proposal,
    search_text: "war\u{ad}den\nwäch\u{ad}ter",
    submitted,
    approved,
    vetoed,
  }

  keys = WordKeys("warden\nwächter")
  expect Rendering.upgrade(saved) == Rendering { proposal, keys, submitted, approved, vetoed }
}
