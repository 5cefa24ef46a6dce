// Adding a rendering, which may revise an earlier one.
part of glossary

pub fn Glossary.submit(
  edit self,
  member: Member,
  id: Str,
  take proposal: Proposal,
  now: Moment,
  quotas: Quotas,
) -> Rendering {
  // Only submitted renderings count toward a quota, and only this project's.
  spec place = (member.project_id, words.key((old proposal).term), id)
  claim succeeds
    == (member.role == :translator
      and (old self).rows.count_under(place.0) < quotas.renderings
      and (old self).rows.count_under((place.0, place.1)) < quotas.renderings_of_term)

  // It's filed where a lookup of its term will search, and no other rendering is touched.
  claim if succeeds {
    @rows.row(place) == result and @rows.differs_only_at((old self).rows, place)
  }

  claim if succeeds {
    result.proposal == old proposal and result.status() == :submitted
  }

  claim if fails { identical(self, old self) }

  member.require_role(:translator)
  if @rows.count_under(member.project_id) >= quotas.renderings {
    fail error.conflict("This project's glossary is full.", code: "too_many_renderings")
  }

  key = (member.project_id, words.key(proposal.term), id)
  if @rows.count_under((key.0, key.1)) >= quotas.renderings_of_term {
    fail error.conflict("This term has too many renderings.", code: "too_many_of_term")
  }

  keys = word_keys.of(proposal)
  rendering = Rendering { proposal, keys, submitted: Stamp { by: member.name, at: now } }
  @rows.insert(key, rendering)
  rendering
}

// A revision has to name a vetoed or rejected rendering of its own term. Both are final, so one
// that passes when it's drafted is still right when it's submitted. The link goes just one way,
// since a mark on the revised rendering would tell the author about the draft.
pub fn Glossary.check_revision(self, member: Member, proposal: Proposal) {
  claim succeeds == @may_revise(member.project_id, words.key(proposal.term), proposal.revises)

  id = proposal.revises else return
  status = @rows.get((member.project_id, words.key(proposal.term), id))?.status()
  if status != :vetoed and status != :rejected {
    fail error.new(
      422,
      "Only a vetoed or rejected rendering of the same term can be revised.",
      code: "not_revisable",
    )
  }
}

pub spec fn Glossary.may_revise(self, project_id: Str, term_key: Str, revises: Text?) -> Bool {
  id = revises else return true
  @rows.row((project_id, term_key, id)) is some(revised) and revised.has_ended()
}
