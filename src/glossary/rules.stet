// The rules on every change, which `State.rules` runs.
part of glossary

// Lookups and ties go by a row's key, and searches by its `keys`, so both have to come from
// the rendering's own words. This too is proved of a new glossary, and of every change.
pub spec fn Glossary.is_well_filed(self) -> Bool {
  every key: RowKey {
    if @rows.row(key) is some(rendering) {
      (if words.key(rendering.proposal.term) returns term_key { key.1 == term_key })
        and (if word_keys.of(rendering.proposal) returns keys { rendering.keys == keys })
    }
  }
}

pub fn Glossary.nothing_was_misfiled(self, before: Glossary) -> Bool {
  @rows.all_changes(before.rows, ((_, term_key, _), was, now) => {
    Rendering { proposal, keys, .. } = now else return true
    if was?.proposal == proposal and was?.keys == keys { return true }
    term_key == words.key(proposal.term) and keys == word_keys.of(proposal)
  })
}

pub fn Glossary.no_tie_was_approved(self, before: Glossary) -> Bool {
  @rows.all_changes(before.rows, (key, _, now) => {
    rendering = now else return true
    rendering.status() != :approved or @rival_scope(key, rendering.proposal.scope) is none
  })
}

pub fn Glossary.nothing_was_reworded_or_lost(self, before: Glossary) -> Bool {
  @rows.all_changes(before.rows, (_, was, now) => {
    was is none or (now?.proposal == was?.proposal and now?.submitted == was?.submitted)
  })
}

pub fn Glossary.vetoes_were_final(self, before: Glossary) -> Bool {
  @rows.all_old_rows(before.rows, rendering => rendering.vetoed is none)
}

pub fn Glossary.rejections_were_final(self, before: Glossary) -> Bool {
  @rows.all_old_rows(before.rows, rendering => rendering.rejected is none)
}

pub fn Glossary.roles_were_respected(
  self,
  before: Glossary,
  teams: Projects,
  user_id: Str,
) -> Bool {
  @rows.all_changes(before.rows, ((project_id, _, _), was, now) => {
    role = teams.role_of(project_id, user_id)
    is_fair_approval = role == :editor and was?.status() == :submitted
    (was is not none or role == :translator)
      and (now?.approved == was?.approved or is_fair_approval)
      and (now?.vetoed == was?.vetoed or role == :author)
      and (now?.rejected == was?.rejected or role == :editor)
  })
}

pub fn Glossary.stamps_were_true(
  self,
  before: Glossary,
  teams: Projects,
  user_id: Str,
  time: Moment,
) -> Bool {
  @rows.all_changes(before.rows, ((project_id, _, _), was, now) => {
    Rendering { submitted, approved, vetoed, rejected, .. } = now else return true
    name = teams.name_of(project_id, user_id)
    (submitted == was?.submitted or (submitted.by == name and submitted.at == time))
      and (approved == was?.approved or (approved?.by == name and approved?.at == time))
      and (vetoed == was?.vetoed or (vetoed?.by == name and vetoed?.at == time))
      and (rejected == was?.rejected or (rejected?.by == name and rejected?.at == time))
  })
}
