// Approving, vetoing or rejecting one rendering.
part of glossary

pub fn Glossary.approve(edit self, member: Member, id: Str, now: Moment) -> Rendering {
  // It's refused only for the reasons that the spec gives.
  claim every term: Text {
    if (old self).rows.row((member.project_id, term, id)) is some(wanted) {
      succeeds
        == (member.role == :editor
          and wanted.status() == :submitted
          and not (old self).has_rival((member.project_id, term, id), wanted.proposal.scope))
    }
  }

  // Then that rendering is approved, with nothing else about it changed, and no other is touched.
  claim every term: Text {
    key = (member.project_id, term, id)
    if succeeds and (old self).rows.row(key) is some(wanted) {
      result == Rendering { ..wanted, approved: Stamp { by: member.name, at: now } }
        and @rows.row(key) == result
        and @rows.differs_only_at((old self).rows, key)
    }
  }

  claim if succeeds { (old self).has(member.project_id, id) }
  claim if succeeds { result.status() == :approved }
  claim if fails { identical(self, old self) }

  member.require_role(:editor)
  (key, found) = error.found(@find(member, id))
  @approve_row(key, found, Stamp { by: member.name, at: now })
}

// The caller has found the row, and checked the role. Each refusal has a code.
fn Glossary.approve_row(edit self, key: RowKey, take found: Rendering, stamp: Stamp) -> Rendering {
  match found.status() {
    :submitted => {}
    :approved => fail error.conflict("It's already approved.", code: "already_approved")
    :vetoed => fail error.conflict("The author has vetoed it.", code: "vetoed")
    :rejected => fail error.conflict("An editor has rejected it.", code: "rejected")
  }

  if @rival_scope(key, found.proposal.scope) is some(rival) {
    fail error.conflict(
      "An approved rendering of this term covers chapters {rival.first} to {rival.last}, which is an overlapping scope of the same length.",
      code: "scope_tie",
    )
  }

  approved = Rendering { ..found, approved: stamp }
  @rows.put(key, approved)
  approved
}

pub fn Glossary.veto(edit self, member: Member, id: Str, reason: Note, now: Moment) -> Rendering {
  // An author can veto anything that's submitted or approved.
  claim every term: Text {
    if (old self).rows.row((member.project_id, term, id)) is some(unwanted) {
      succeeds == (member.role == :author and not unwanted.has_ended())
    }
  }

  // Then that rendering is vetoed, with nothing else about it changed, and no other is touched.
  claim every term: Text {
    key = (member.project_id, term, id)
    if succeeds and (old self).rows.row(key) is some(unwanted) {
      result == Rendering { ..unwanted, vetoed: Veto { by: member.name, at: now, reason } }
        and @rows.row(key) == result
        and @rows.differs_only_at((old self).rows, key)
    }
  }

  claim if succeeds { (old self).has(member.project_id, id) }
  claim if fails { identical(self, old self) }

  member.require_role(:author)
  (key, found) = error.found(@find(member, id))
  match found.status() {
    :submitted | :approved => {}
    :vetoed => fail error.conflict("It's already vetoed.", code: "vetoed")
    :rejected => fail error.conflict("An editor has rejected it.", code: "rejected")
  }

  vetoed = Rendering { ..found, vetoed: Veto { by: member.name, at: now, reason } }
  @rows.put(key, vetoed)
  vetoed
}

pub fn Glossary.reject(edit self, member: Member, id: Str, reason: Note, now: Moment) -> Rendering {
  // An editor can reject anything that's submitted or approved.
  claim every term: Text {
    if (old self).rows.row((member.project_id, term, id)) is some(unwanted) {
      succeeds == (member.role == :editor and not unwanted.has_ended())
    }
  }

  // Then that rendering is rejected, with nothing else about it changed, and no other is touched.
  claim every term: Text {
    key = (member.project_id, term, id)
    if succeeds and (old self).rows.row(key) is some(unwanted) {
      result == Rendering { ..unwanted, rejected: Rejection { by: member.name, at: now, reason } }
        and @rows.row(key) == result
        and @rows.differs_only_at((old self).rows, key)
    }
  }

  claim if succeeds { (old self).has(member.project_id, id) }
  claim if fails { identical(self, old self) }

  member.require_role(:editor)
  (key, found) = error.found(@find(member, id))
  match found.status() {
    :submitted | :approved => {}
    :vetoed => fail error.conflict("The author has vetoed it.", code: "vetoed")
    :rejected => fail error.conflict("It's already rejected.", code: "rejected")
  }

  rejected = Rendering { ..found, rejected: Rejection { by: member.name, at: now, reason } }
  @rows.put(key, rejected)
  rejected
}
