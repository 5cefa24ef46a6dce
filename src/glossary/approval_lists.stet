// Approving a list of renderings, which skips any whose words were vetoed before.
part of glossary

// `error` is `vetoed_before`, or the code that approving just that id would have been refused with.
pub data Skipped { id: Text, error: Text }
pub data Approvals is Json { approved: List<Text> = [], skipped: List<Skipped> = [] }

// Approves each id in turn, so one is skipped if it would tie with an earlier one.
pub fn Glossary.approve_each(edit self, member: Member, ids: [Text], now: Moment) -> Approvals {
  spec stamp = Stamp { by: member.name, at: now }
  claim succeeds == (member.role == :editor)
  claim if fails { identical(self, old self) }
  claim if succeeds { result.accounts_for(ids) }
  claim if succeeds {
    @has_just_approved(old self, member.project_id, result.approved, stamp)
  }

  claim if succeeds {
    every id in result.approved { not (old self).repeats_a_veto(member.project_id, id) }
  }

  claim if succeeds {
    every id in ids {
      (old self).repeats_a_veto(member.project_id, id) or not @could_approve(member.project_id, id)
    }
  }

  claim @has_no_new_ties(old self)

  member.require_role(:editor)
  vetoed_before = @repeated_vetoes(member, ids)
  var approvals = Approvals {}
  for at, id in ids {
    invariant approvals.accounts_for(ids[..at])
    invariant @has_just_approved(old self, member.project_id, approvals.approved, stamp)
    invariant every done in approvals.approved {
      not (old self).repeats_a_veto(member.project_id, done)
    }

    invariant every done in ids[..at] {
      vetoed_before.has(done) or not @could_approve(member.project_id, done)
    }

    invariant @has_no_new_ties(old self)

    if vetoed_before.has(id) {
      approvals.skipped.push(Skipped { id, error: "vetoed_before" })
      continue
    }

    (key, found) = @find(member, id) else {
      approvals.skipped.push(Skipped { id, error: "not_found" })
      continue
    }

    _ = @approve_row(key, found, Stamp { by: member.name, at: now }) catch refusal {
      approvals.skipped.push(Skipped { id, error: refusal.client_code() })
      continue
    }

    approvals.approved.push(id)
  }

  approvals
}

// Whether each id is in the two lists just as often as it was sent.
spec fn Approvals.accounts_for(self, ids: [Text]) -> Bool {
  every id: Text {
    @approved.count(it => it == id) + @skipped.count(it => it.id == id) == ids.count(it => it == id)
  }
}

// Whether these renderings were submitted and now have this approval, and nothing else differs.
pub spec fn Glossary.has_just_approved(
  self,
  before: Glossary,
  project_id: Str,
  ids: [Text],
  stamp: Stamp,
) -> Bool {
  (every id in ids { before.has(project_id, id) }) and every key: RowKey {
    if key.0 == project_id and ids.has(key.2) and before.rows.row(key) is some(was) {
      was.status() == :submitted and @rows.row(key) == Rendering { ..was, approved: stamp }
    } else {
      @rows.row(key) == before.rows.row(key)
    }
  }
}

// Whether a rendering is submitted, and would make no tie.
pub spec fn Glossary.could_approve(self, project_id: Str, id: Str) -> Bool {
  any term: Text {
    @rows.row((project_id, term, id)) is some(it)
      and it.status() == :submitted
      and not @has_rival((project_id, term, id), it.proposal.scope)
  }
}

// ## Vetoed words that come back

// The listed renderings that repeat a veto. It reads each term's renderings just once, since a list
// could otherwise have a million to read.
fn Glossary.repeated_vetoes(self, member: Member, ids: [Text]) -> List<Text> {
  claim every id in ids { result.has(id) == @repeats_a_veto(member.project_id, id) }

  var terms = List<Text>(), repeats = List<Text>()
  for id in ids {
    invariant every listed in ids {
      repeats.has(listed) == terms.any(term => @is_repeat_at((member.project_id, term, listed)))
    }

    if @term_of(member, id) is some(term) and not terms.has(term) {
      repeats += @repeated_vetoes_of(member, term, ids)
      terms.push(term)
    }
  }

  repeats
}

fn Glossary.repeated_vetoes_of(self, member: Member, term_key: Str, ids: [Text]) -> List<Text> {
  claim every id in ids {
    result.has(id) == @is_repeat_at((member.project_id, term_key, id))
  }

  vetoed = @vetoed_wordings(member, term_key)
  ids.filter(id => {
    @rows.get((member.project_id, term_key, id)) is some(found)
      and found.status() == :submitted
      and vetoed.any(it => it.is_repeated_by(found))
  })
}

// What a veto was of: a term and its text, in some chapters.
data Wording { keys: WordKeys, scope: Scope }

fn Wording.is_repeated_by(self, rendering: Rendering) -> Bool {
  @scope.overlaps(rendering.proposal.scope) and @keys == rendering.keys
}

fn Glossary.vetoed_wordings(self, member: Member, term_key: Str) -> List<Wording> {
  claim every wording in result {
    any id: Text {
      @vetoed_wording_at((member.project_id, term_key, id)) == wording
    }
  }

  claim every id: Text {
    if @vetoed_wording_at((member.project_id, term_key, id)) is some(wording) {
      result.has(wording)
    }
  }

  var vetoed = List<Wording>()
  for row in @rows.all().under((member.project_id, term_key)) {
    invariant every id: Text {
      key = (member.project_id, term_key, id)
      if @vetoed_wording_at(key) is some(wording) {
        _rest.rows_left().has(key) or vetoed.has(wording)
      }
    }

    it = row.value()
    if it.status() == :vetoed {
      wording = Wording { keys: it.keys, scope: it.proposal.scope }
      prove @vetoed_wording_at((member.project_id, term_key, row.key().2)) == wording
      vetoed.push(wording)
    }
  }

  vetoed
}

spec fn Glossary.vetoed_wording_at(self, key: RowKey) -> Wording? {
  Rendering { proposal, keys, vetoed, .. } = try @rows.row(key)
  if vetoed is none { none } else { Wording { keys, scope: proposal.scope } }
}

// Whether a rendering is submitted, and a vetoed one of its term has its text and one of its
// chapters.
pub spec fn Glossary.repeats_a_veto(self, project_id: Str, id: Str) -> Bool {
  any term: Text { @is_repeat_at((project_id, term, id)) }
}

spec fn Glossary.is_repeat_at(self, key: RowKey) -> Bool {
  @rows.row(key) is some(it) and it.status() == :submitted and any other_id: Text {
    @vetoed_wording_at((key.0, key.1, other_id)) is some(vetoed)
      and vetoed.keys == it.keys
      and max(vetoed.scope.first, it.proposal.scope.first)
        <= min(vetoed.scope.last, it.proposal.scope.last)
  }
}

// The harm that a list could do, stated by the renderings' own words, wherever in the project
// they're stored.
pub spec fn Glossary.would_undo_veto(self, key: RowKey, other: RowKey, chapter: Int) -> Bool {
  key.0 == other.0
    and @rows.row(key) is some(it)
    and @rows.row(other) is some(unwanted)
    and unwanted.vetoed is not none
    and has_same_words(unwanted.proposal, it.proposal)
    and it.proposal.scope.first <= chapter <= it.proposal.scope.last
    and unwanted.proposal.scope.first <= chapter <= unwanted.proposal.scope.last
}

// The prover can't tell that a key fits in memory, but each was worked out when its row was saved.
spec fn has_same_words(one: Proposal, other: Proposal) -> Bool {
  word_keys.of(one) returns _
    and word_keys.of(other) returns _
    and words.key(one.term) == words.key(other.term)
    and words.key(one.text) == words.key(other.text)
}

pub proof fn only_a_repeat_undoes_a_veto(
  glossary: Glossary,
  key: RowKey,
  other: RowKey,
  chapter: Int,
) {
  claim if glossary.is_well_filed()
      and glossary.rows.row(key)?.status() == :submitted
      and glossary.would_undo_veto(key, other, chapter) {
    glossary.repeats_a_veto(key.0, key.2)
  }
}
