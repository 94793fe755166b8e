// Who can weigh a grower's tomato.
import server/backend { User }
import server/members { Member }
import ./access
import ./account
import ./state { database }

// Gives their names, so that nobody declares without knowing whom to go to.
export query for_me(user: User) -> List<Text> {
  stewards = database.members().list().items.filter(member => can_weigh_for(member, user.id))
  stewards.map(steward => account.name_of(database.state(), steward.id)).sorted()
}

// Someone who can't sign in is no help, whatever their role.
pub fn can_weigh_for(member: Member, grower_id: Str) -> Bool {
  access.may_weigh(member.role)
    and member.id != grower_id
    and not (member.disabled or member.invited)
}
