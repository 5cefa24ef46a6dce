// Approving, vetoing or rejecting one rendering.
part of glossary

pub fn Glossary.approve(edit self, member: Member, id: Str, now: Moment) -> Rendering {
  // It's refused only for the reasons that the spec gives.
  claim every term: Text {
    if (old self).rows.row((member.project_id, term, id)) is some(wanted) {
      succeeds
        == (member.role == :editor
          and wanted.status() == :submitted
          and not (old self).has_rival((member.project_id, term, id), wanted.proposal.scope))
    }
  }

  // Then that rendering is approved, with nothing else about it changed, and no other is touched.
  claim every term: Text {
    key = (member.project_id, term, id)
    if succeeds and (old self).rows.row(key) is some(wanted) {
      result == Rendering { ..wanted, approved: Stamp { by: member.name, at: now } }
        and @rows.row(key) == result
        and @rows.differs_only_at((old self).rows, key)
    }
  }

  claim if succeeds { (old self).has(member.project_id, id) }
  claim if succeeds { result.status() == :approved }
  claim if fails { identical(self, old self) }

  member.require_role(:editor)
  (key, found) = error.found(@find(member, id))
  @approve_row(key, found, Stamp { by: member.name, at: now })
}

// The caller has found the row, and checked the role. Each refusal has a code.
fn Glossary.approve_row(edit self, key: RowKey, take found: Rendering, stamp: Stamp) -> Rendering {
  if refusal_for(found.status(), :approved) is some(refusal) { fail refusal }
  if @rival_scope(key, found.proposal.scope) is some(rival) {
    fail error.conflict(
      "An approved rendering of this term covers chapters {rival.first} to {rival.last}, which is an overlapping scope of the same length.",
      code: "scope_tie",
    )
  }

  approved = Rendering { ..found, approved: stamp }
  @rows.put(key, approved)
  approved
}

// The two ways to end a rendering, with who may and the status that it then has.
pub table Ending | role: Role | status: Status {
  veto           | :author    | :vetoed
  rejection      | :editor    | :rejected
}

pub fn Glossary.end(
  edit self,
  member: Member,
  id: Str,
  ending: Ending,
  reason: Note,
  now: Moment,
) -> Rendering {
  // An author can veto, and an editor can reject, anything that's submitted or approved. This names
  // the roles itself, so as not to share a mistake in the table.
  claim every term: Text {
    if (old self).rows.row((member.project_id, term, id)) is some(unwanted) {
      match ending {
        :veto => succeeds == (member.role == :author and not unwanted.has_ended())
        :rejection => succeeds == (member.role == :editor and not unwanted.has_ended())
      }
    }
  }

  // Then that rendering is vetoed or rejected, with nothing else about it changed, and no other is
  // touched.
  claim every term: Text {
    key = (member.project_id, term, id)
    if succeeds and (old self).rows.row(key) is some(unwanted) {
      made = Objection { by: member.name, at: now, reason }
      wanted = match ending {
        :veto => Rendering { ..unwanted, vetoed: made }
        :rejection => Rendering { ..unwanted, rejected: made }
      }

      result == wanted and @rows.row(key) == result and @rows.differs_only_at((old self).rows, key)
    }
  }

  claim if succeeds { (old self).has(member.project_id, id) }
  claim if fails { identical(self, old self) }

  member.require_role(ending.role)
  (key, found) = error.found(@find(member, id))
  if refusal_for(found.status(), ending.status) is some(refusal) { fail refusal }

  objection = Objection { by: member.name, at: now, reason }
  ended = match ending {
    :veto => Rendering { ..found, vetoed: objection }
    :rejection => Rendering { ..found, rejected: objection }
  }

  @rows.put(key, ended)
  ended
}

// Why a rendering that has one status can't be given the one that's wanted.
table refusal_for(status: Status, wanted: Status) -> error.Error? {
  :approved               | :approved => error.conflict("It's already approved.", code: "already_approved")
  :vetoed                 | :vetoed   => error.conflict("It's already vetoed.", code: "vetoed")
  :vetoed                 | _         => error.conflict("The author has vetoed it.", code: "vetoed")
  :rejected               | :rejected => error.conflict("It's already rejected.", code: "rejected")
  :rejected               | _         => error.conflict("An editor has rejected it.", code: "rejected")
  :submitted or :approved | _         => none
}
