// The stored data, and the rules that every change has to follow. Each part's tables are private to
// its own module.
import server/saved_state { Tx }
import server/store
import ./drafts { Drafts }
import ./glossary { Glossary }
import ./projects { Projects }

pub type State {
  pub projects: Projects = Projects.new(),
  pub drafts: Drafts = Drafts.new(),
  pub glossary: Glossary = Glossary.new(),
}

pub State is store.Tables

pub const database = saved_state.Database<State>.new()

pub proof fn new_glossary_is_valid() {
  claim State {}.glossary.has_no_ties()
  claim State {}.glossary.is_well_filed()
}

pub State is saved_state.Stored {
  keeps_members = true

  // These run after every change, and are proved for every route, including any that's added later.
  fn rules(before: State, after: State, edit tx: Tx) {
    // A new part won't compile until it's listed here.
    State { projects, drafts, glossary } = after

    kept_projects = tx.keeps_rule(
      "only its owner changes a project",
      projects.only_owners_changed_projects(before.projects, tx.user_id),
    )
    proved require kept_projects

    kept_teams = tx.keeps_rule(
      "only the owner chooses the team, though anyone may leave",
      projects.only_owners_chose_teams(before.projects, tx.user_id),
    )
    proved require kept_teams

    kept_names = tx.keeps_rule(
      "a person is on a team under their account's name",
      projects.seats_got_true_names(before.projects, id => tx.members.get(id)?.name),
    )
    proved require kept_names

    kept_drafts = tx.keeps_rule(
      "only its translator changes a draft",
      drafts.only_own_drafts_changed(before.drafts, before.projects, tx.user_id),
    )
    proved require kept_drafts

    kept_wording = tx.keeps_rule(
      "what was submitted is never reworded or lost",
      glossary.nothing_was_reworded_or_lost(before.glossary),
    )
    proved require kept_wording

    kept_filing = tx.keeps_rule(
      "a rendering is filed and searched by its own words",
      glossary.nothing_was_misfiled(before.glossary),
    )
    proved require kept_filing
    proved require if before.glossary.is_well_filed() { glossary.is_well_filed() }

    kept_roles = tx.keeps_rule(
      "only a translator submits, only an editor approves or rejects, and only an author vetoes",
      glossary.roles_were_respected(before.glossary, before.projects, tx.user_id),
    )
    proved require kept_roles

    kept_stamps = tx.keeps_rule(
      "a submission, an approval, a veto or a rejection says who really made it, and when",
      glossary.stamps_were_true(before.glossary, before.projects, tx.user_id, tx.now),
    )
    proved require kept_stamps

    kept_vetoes = tx.keeps_rule("a veto is final", glossary.vetoes_were_final(before.glossary))
    proved require kept_vetoes

    kept_rejections =
      tx.keeps_rule("a rejection is final", glossary.rejections_were_final(before.glossary))
    proved require kept_rejections

    kept_no_ties =
      tx.keeps_rule("an approval never makes a tie", glossary.no_tie_was_approved(before.glossary))
    proved require kept_no_ties
    proved require if before.glossary.has_no_ties() { glossary.has_no_ties() }
  }
}
