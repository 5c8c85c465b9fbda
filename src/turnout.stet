// Who has handed in a division. A treasurer sees this, but never what's in one.
import server/backend { Staff, User }
import server/members { Member }
import ./access
import ./account
import ./budget { Budget }
import ./roles { Role }
import ./state { database, State }

pub type Progress = set_aside | not_yet | handed_in

pub data Voter { key id: Text, name: Text, progress: Progress }

// Someone who has left the club is still listed if their division counts.
export query list(treasurer: Staff, id: Text) -> List<Voter> {
  db = database.state()
  budget = access.budget_to_see(db, User.of_staff(treasurer), id)
  var voters = List<Voter>()
  for member in database.members().list().items {
    progress = progress_of(db, id, budget, member.id)
    if has_a_say(member) or progress is :handed_in {
      voters.push(Voter { id: member.id, name: account.name_of(db, member.id), progress })
    }
  }

  voters.sorted_by(voter => Int(voter.progress))
}

pub fn has_a_say(member: Member) -> Bool {
  member.role >= Role.member.rank() and not member.disabled
}

pub fn progress_of(db: State, id: Str, budget: Budget, member_id: Str) -> Progress {
  division = db.divisions.get((id, member_id)) else return :not_yet
  if budget.counts(division) { :handed_in } else { :set_aside }
}
