// Who may do what with a file or a folder, by its mode, its group and its POSIX ACL. It uses no
// ports.

pub type Id = Int where 0 <= it < 0xffff_ffff

// To enter a folder is the same bit as to run a file.
pub table Right | bit: Int {
  reading       | 4
  writing       | 2
  entering      | 1
}

// Linux goes by the first of these that fits a person. Of several groups, any will do.
pub type Class = user(Id) | group(Id) | others

fn Class.rank(self) -> Int {
  match self {
    :user(_) => 0
    :group(_) => 1
    :others => 2
  }
}

pub data Grant { class: Class, rights: List<Right> }

// `grants` is for everyone but the owner, who can change them at will. `owner_mode` has the rest of
// the mode, which is the owner's bits and those above them.
pub data Access { owner: Id, group: Id, owner_mode: Int, grants: List<Grant> }
  where grants.any(grant => grant.class == :others)

const acl_version: u32 = 2

// The kinds of entry in an ACL, in the order that they have to be in.
table Tag   | code: u16 {
  owner     | 0x01
  user      | 0x02
  own_group | 0x04
  group     | 0x08
  mask      | 0x10
  others    | 0x20
}

// `acl` is the attribute system.posix_acl_access, or is empty. Returns none if it makes no sense.
pub fn decode(owner: Id, group: Id, mode: Int, acl: [u8]) -> Access? {
  // With an ACL, the group's bits are a mask for its entries. Linux ignores it if they're all 0.
  mask = (mode >> 3) & 7
  var bits = Map<Class, Int>()
  bits[:group(group)] = if acl.is_empty() { mask } else { 0 }
  if not acl.is_empty() and mask != 0 {
    if acl.le32(0) != acl_version { return none }
    for entry in acl[4..].chunks(8) {
      class: Class = match try Tag.all.first_where(tag => tag.code == entry.le16(0)) {
        :user => :user(try Id.of(try entry.le32(4)))
        :group => :group(try Id.of(try entry.le32(4)))
        :own_group => :group(group)
        :owner | :mask | :others => continue
      }

      bits.get_or_insert(class, 0) |= Int(try entry.le16(2)) & mask
    }
  }

  var grants = bits.map((class, given) => Grant { class, rights: rights_in(given) })
  grants.push(Grant { class: :others, rights: rights_in(mode) })
  Access { owner, group, owner_mode: mode & ~0o77, grants }
}

// For a file whose ACL can't be read. If it has one, the group's bits in its mode are only that
// ACL's mask, and the group itself may have less. So the group is taken to have just those of its
// rights that the others have too.
pub fn decode_with_unknown_acl(owner: Id, group: Id, mode: Int) -> Access? {
  (group_bits, others_bits) = ((mode >> 3) & 7, mode & 7)
  decode(owner, group, (mode & ~0o70) | ((group_bits & others_bits) << 3), [])
}

fn rights_in(bits: Int) -> List<Right> { Right.all.filter(right => (bits & right.bit) != 0) }

fn bits_of(grants: [Grant]) -> Int {
  Right.all.filter(right => grants.any(grant => grant.rights.has(right))).sum(right => right.bit)
}

fn Access.bits(self, class: Class) -> Int { bits_of(@grants.filter(grant => grant.class == class)) }

pub fn Access.needs_acl(self) -> Bool {
  @grants.any(grant => grant.class != :others and grant.class != :group(@group))
}

// An ACL's mask takes in the others' bits too, so that Linux doesn't ignore one that only refuses.
pub fn Access.mode(self) -> Int {
  middle = if @needs_acl() { bits_of(@grants) } else { @bits(:group(@group)) }
  @owner_mode | (middle << 3) | @bits(:others)
}

// Unless it `needs_acl`, setting this one removes a file's ACL.
pub fn Access.acl(self) -> List<u8> {
  mode = @mode()
  var entries: List<(Tag, Id?, Int)> = [(:owner, none, mode >> 6)]
  if @needs_acl() { entries.push((:mask, none, mode >> 3)) }
  for grant in @grants {
    entries.push(match grant.class {
      :user(id) => (:user, id, bits_of([grant]))
      :group(id) if id != @group => (:group, id, bits_of([grant]))
      :group(_) => (:own_group, none, bits_of([grant]))
      :others => (:others, none, bits_of([grant]))
    })
  }

  var bytes = List<u8>()
  bytes.put_le32(acl_version)
  for (tag, id, bits) in entries.sorted_by(entry => (entry.0.code, entry.1 else 0)) {
    bytes.put_le16(tag.code)
    bytes.put_le16(u16(bits & 7))
    bytes.put_le32(u32(id else u32.max_value()))
  }

  bytes
}

// Keeps only the bits that are in `mode`, as a umask does.
pub fn Access.masked(self, mode: Int) -> Access {
  grants = @grants.map(grant => {
    kept = rights_in(if grant.class == :others { mode } else { mode >> 3 })
    Grant { ..grant, rights: grant.rights.filter(right => kept.has(right)) }
  })

  Access { ..self, owner_mode: @owner_mode & mode, grants }
}

fn Access.classes(self) -> List<Class> { @grants.map(grant => grant.class) }

// Whether everyone has this right.
pub fn Access.gives_all(self, right: Right) -> Bool {
  @grants.all(grant => grant.rights.has(right))
}

// Whether it's safe for another set of permissions, whose grants are for `classes`, to give this
// right to `class`. It is if everyone who would get the right that way has it here too. That's
// those who fit `class` and none of `classes` that Linux tries before it.
//
// Nothing else is known about them, so they may be in any other group. For example, a mode of 0o604
// doesn't assure reading to a new group, since some of its members may be in the one that's
// refused.
fn Access.assures(self, class: Class, classes: [Class], right: Right) -> Bool {
  claim every person: Person {
    if result and fits(class, person) and every other in classes {
      if fits(other, person) { other.rank() >= class.rank() }
    } {
      allows(@grants, person, right)
    }
  }

  // A grant that withholds the right is harmless only if it can't have the last word on them.
  has_own_grant = @classes().has(class)
  @grants.all(grant => {
    if grant.rights.has(right) { return true }

    // Linux tries this one first, so they mustn't fit it. They don't, if it's one of `classes`.
    if grant.class.rank() < class.rank() { return classes.has(grant.class) }

    // Their own grant wins over a later one, and over another group's, since any group will do.
    has_own_grant and grant.class != class
  })
}

// Returns the most that can be granted to `classes` without going beyond this or `limit`.
fn Access.grants_for(self, classes: [Class], limit: Access) -> List<Grant> {
  claim result.map(grant => grant.class) == classes
  claim every person: Person, right: Right {
    if allows(result, person, right) {
      allows(@grants, person, right) and allows(limit.grants, person, right)
    }
  }

  classes.map(class => Grant {
    class,
    rights: Right.all.filter(right => {
      @assures(class, classes, right) and limit.assures(class, classes, right)
    }),
  })
}

// Takes away what `limit` doesn't give.
pub fn Access.limited_by(self, limit: Access) -> Access {
  claim every person: Person, right: Right {
    if allows(result.grants, person, right) {
      allows(@grants, person, right) and allows(limit.grants, person, right)
    }
  }

  // If this lets everyone read, it's the limit's owner and classes that say who's left.
  model = if @gives_all(:reading) and not limit.gives_all(:reading) { limit } else { self }
  Access { ..model, owner_mode: @owner_mode, grants: @grants_for(model.classes(), limit) }
}

// For a file that can't be given this group.
pub fn Access.with_group(self, group: Id) -> Access {
  claim every person: Person, right: Right {
    if allows(result.grants, person, right) { allows(@grants, person, right) }
  }

  var classes: List<Class> = [:group(group)]
  classes.append(@classes().filter(class => class != :group(@group) and class != :group(group)))
  Access { ..self, group, grants: @grants_for(classes, self) }
}

// For a disk that has no ACLs.
pub fn Access.without_acl(self) -> Access {
  claim every person: Person, right: Right {
    if allows(result.grants, person, right) { allows(@grants, person, right) }
  }

  Access { ..self, grants: @grants_for([:group(@group), :others], self) }
}

// Returns a limit that gives every right to those who have this one, and nothing to the rest.
pub fn Access.gate(self, right: Right) -> Access {
  claim every person: Person, given: Right {
    if allows(result.grants, person, given) { allows(@grants, person, right) }
  }

  grants = @grants.map(grant => {
    Grant { ..grant, rights: Right.all.filter(_ => grant.rights.has(right)) }
  })

  Access { ..self, grants }
}

// Whether nobody has this right who doesn't have it in `other`. An owner whom `other` doesn't name
// is taken to be one of those whom it lets in, if there are any.
pub fn Access.is_within(self, other: Access, right: Right) -> Bool {
  claim every person: Person {
    if result and allows(@grants, person, right) { allows(other.grants, person, right) }
  }

  (@owner == other.owner or other.grants.any(grant => grant.rights.has(right)))
    and @grants.all(grant => {
      not grant.rights.has(right) or other.assures(grant.class, @classes(), right)
    })
}

pub spec data Person { user: Id, groups: List<Id> }

spec fn fits(class: Class, person: Person) -> Bool {
  match class {
    :user(id) => id == person.user
    :group(id) => person.groups.has(id)
    :others => true
  }
}

spec fn decides(grant: Grant, grants: [Grant], person: Person) -> Bool {
  fits(grant.class, person) and every other in grants {
    if fits(other.class, person) { other.class.rank() >= grant.class.rank() }
  }
}

// Linux's check, for someone who isn't the owner or root.
pub spec fn allows(grants: [Grant], person: Person, right: Right) -> Bool {
  any grant in grants { decides(grant, grants, person) and grant.rights.has(right) }
}
