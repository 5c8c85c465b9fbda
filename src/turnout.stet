// Who takes part in a budget, and how far each has got. A treasurer sees this, but never what's in
// a division. The mail goes by it too.
import server/backend { Staff, User }
import server/members { Member }
import ./access
import ./account
import ./budget { Budget }
import ./roles { Role }
import ./state { database, State }

// The turnout is listed in this order.
pub type Progress = set_aside | not_yet | invited | handed_in

pub data Voter { key id: Text, name: Text, progress: Progress }

// secrecy.stet can't call a query that uses a port, so keep all of the logic in `voters`.
export query list(treasurer: Staff, id: Text) -> List<Voter> {
  voters(treasurer, database.state(), database.members().list().items, id)
}

// Someone who has left the club is still listed if their division counts.
pub fn voters(treasurer: Staff, db: State, everyone: [Member], id: Str) -> List<Voter> {
  budget = access.budget_to_see(db, User.of_staff(treasurer), id)
  everyone
    .map(member => as_voter(db, id, budget, member))
    .filter_map(voter => voter)
    .sorted_by(voter => Int(voter.progress))
}

fn as_voter(db: State, id: Str, budget: Budget, member: Member) -> Voter? {
  progress = progress_of(db, id, budget, member)
  if not has_a_say(member) and progress is not :handed_in { return none }
  Voter { id: member.id, name: account.name_of(db, member.id), progress }
}

// An invitee has one too, though they can't use it until they accept.
pub fn has_a_say(member: Member) -> Bool {
  member.role >= Role.member.rank() and not member.disabled
}

pub fn progress_of(db: State, id: Str, budget: Budget, member: Member) -> Progress {
  if member.invited { return :invited }
  division = db.divisions.get((id, member.id)) else return :not_yet
  if budget.counts(division) { :handed_in } else { :set_aside }
}
