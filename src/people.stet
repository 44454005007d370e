// What leads and admins do to other people's accounts. Each can change those of a lower rank, and
// admins can also demote or disable each other. Nobody can change their own, so an admin is always
// left. access.stet narrows who may disable, enable, delete or invite someone again.
//
// Nothing here sets a password or an address, since whoever can do that can sign in as anyone, and
// read what's private to them. People choose their own passwords, by a link that's mailed to them.
import calls
import server/backend { After, Staff, Tx }
import server/members
import server/password_reset
import ./access
import ./account
import ./account { UserName }
import ./account_mail
import ./roles
import ./roles { Role }
import ./state { database, State }

// If the role went to whoever joined first, a stranger could take over a new server. If no admin
// can sign in, a new ADMIN_EMAIL adds another, who can then disable the old ones.
pub fn add_first_admin() {
  members.add_admin_from_env_with(
    "ADMIN_EMAIL",
    "ADMIN_PASSWORD",
    database,
    Role.admin.rank(),
    (draft, admin) => { draft.state.names.insert(admin.id, "Admin") },
  )
}

pub data Person {
  key id: Text,
  name: Text,
  email: Text,
  role: Role,
  is_invited: Bool,
  is_disabled: Bool,
  can_lead: Bool,

  // These say which buttons the caller gets for this person.
  may_set_role: Bool,
  may_set_disabled: Bool,  // It's Enable if they're disabled, and otherwise Disable.
  may_delete: Bool,
}

pub fn can_lead(member: members.Member) -> Bool {
  member.role >= Role.lead.rank() and not member.disabled
}

export query list(staff: Staff) -> List<Person> {
  db = database.state()
  database.members().list().items.map(member => Person(db, staff, member))
}

fn Person.new(db: State, staff: Staff, member: members.Member) -> Person {
  rank_allows = access.rank_allows(staff, member)
  manages =
    rank_allows and not member.disabled and access.may_manage(db, staff.id, staff.role, member.id)
  Person {
    id: member.id,
    name: account.name_of(db, member.id),
    email: member.name,
    role: roles.with_rank(member.role),
    is_invited: member.invited,
    is_disabled: member.disabled,
    can_lead: can_lead(member),
    may_set_role: rank_allows and access.may_give_roles(staff.role),
    may_set_disabled: rank_allows
      and if member.disabled { access.may_enable(staff.role) } else { manages },
    may_delete: rank_allows
      and member.invited
      and if member.disabled { access.may_delete_disabled(staff.role) } else { manages },
  }
}

// Adds a member, and mails them a link. Until they've used it, inviting them again sends a new one.
// Checking the mail settings needs a port, which a transaction can't use. So this returns `After`,
// and Invitation's `save` is the transaction.
export mutation invite(_: Staff, name: UserName, email: Text, role: Role) -> After<Invitation, ()> {
  account_mail.check_can_send()
  After(Invitation { name, email, role })
}

data Invitation { name: UserName, email: Text, role: Role }

Invitation is backend.Change {
  fn save(self, staff: Staff, edit db: State, edit tx: Tx) {
    // An invitation ends any earlier link, so it's only saved for someone whom no other team has.
    claim if succeeds {
      every password_reset.invite(_, _, _, _) returned invitee {
        (old db).saved_agreement(invitee.id) is not some(agreed)
          or roles.oversees((old tx).user_id, (old tx).role, invitee.id, agreed.terms.lead_id)
      }
    }

    if @role is not :employee { roles.check_at_least(staff.role, :admin) }
    member = password_reset.invite(edit tx, @email, members.as_staff(staff), database)

    // Only now is it known whose address that is. Failing takes back the new link and its mail.
    if not access.may_manage(db, tx.user_id, tx.role, member.id) {
      fail calls.forbidden("Only their own lead or an admin can invite them again.")
    }

    members.set_role(edit tx, member.id, @role.rank(), members.as_staff(staff), database)
    db.names.put(member.id, @name)
  }
}

// Removes someone who hasn't accepted, which ends their link and frees their address.
export mutation withdraw(staff: Staff, edit db: State, edit tx: Tx, id: Text) {
  // Freeing a disabled invitee's address would let them back in.
  claim if succeeds and (old tx).members.get(id)?.disabled == true {
    (old tx).role >= Role.admin.rank()
  }

  // This has to come first, while there's still an account to look at.
  if tx.members.get(id)?.disabled == true and not access.may_delete_disabled(tx.role) {
    fail calls.forbidden("Only an admin can remove someone who is disabled.")
  }

  members.withdraw_invitation(edit tx, id, members.as_staff(staff), database)

  // This comes last, so that nobody is sent to another lead about an account that's in use, which
  // that lead couldn't delete either. Failing takes back the withdrawal, so their link still works.
  if not access.may_manage(db, tx.user_id, tx.role, id) {
    fail calls.forbidden("Only their own lead or an admin can remove them.")
  }

  db.names.remove(id)

  // Their hours may have been set up already, but they've never signed in to hand in a week.
  if db.agreements.has(id) and not db.has_accepted_week(id) { db.agreements.remove(id) }
}

export mutation set_role(staff: Staff, edit _db: State, edit tx: Tx, id: Text, role: Role) {
  roles.check_at_least(staff.role, :admin)
  members.set_role(edit tx, id, role.rank(), members.as_staff(staff), database)
}

// For someone who has left. They're signed out and can't sign in, and their rows stay.
export mutation set_disabled(
  staff: Staff,
  edit db: State,
  edit tx: Tx,
  id: Text,
  is_disabled: Bool,
) {
  // A lead can't let a disabled person back in, or lock out another team's employee.
  spec is_admin = (old tx).role >= Role.admin.rank()
  claim if not is_admin { members.enable never called }
  claim if succeeds and not is_admin and (old db).saved_agreement(id) is some(agreed) {
    agreed.terms.lead_id == (old tx).user_id
  }

  if is_disabled {
    if not access.may_manage(db, tx.user_id, tx.role, id) {
      fail calls.forbidden("Only their own lead or an admin can disable them.")
    }

    members.disable(edit tx, id, members.as_staff(staff), database)
  } else {
    if not access.may_enable(tx.role) { fail calls.forbidden("Only an admin can enable someone.") }
    members.enable(edit tx, id, members.as_staff(staff), database)
  }
}
