// How much a glossary and a translator's drafts may hold. The server always runs with the
// defaults. They're a value so that a test can get near a quota, which is where a count would leak.
pub data Quotas {
  drafts: Size = 10_000,      // for each translator on each project
  renderings: Size = 50_000,  // on each project

  // A lookup reads all of its term's renderings.
  renderings_of_term: Size = 5_000,
}
