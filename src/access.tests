// An ACL's entries are a tag, the rights and an ID.
fn acl_of(entries: [(u16, u16, u32)]) -> List<u8> {
  var bytes: List<u8> = [2, 0, 0, 0]
  for (tag, bits, id) in entries {
    bytes.extend(concat([tag.le_bytes(), bits.le_bytes(), id.le_bytes()]))
  }

  bytes
}

const no_id: u32 = 0xffff_ffff

fn plain(mode: Int, group: Id = 10) -> Access { decode(1, group, mode, []) else panic("no access") }

// The user 7 has the first rights, and the file's group the second.
fn acl_with(user: u16, group: u16, mask: u16, others: u16) -> List<u8> {
  acl_of([(1, 6, no_id), (2, user, 7), (4, group, no_id), (16, mask, no_id), (32, others, no_id)])
}

fn named(user: u16, group: u16, mask: u16, others: u16) -> Access {
  decode(1, 10, 0o600 + 8 * Int(mask) + others, acl_with(user, group, mask, others))
    else panic("no access")
}

test "a mode reads back" {
  mode = each(0..0o10000)
  expect plain(mode).mode() == mode and not plain(mode).needs_acl()
}

test "an ACL reads back, with its mask applied" {
  expect named(6, 0, 6, 0).acl() == acl_with(6, 0, 6, 0)
  expect named(6, 0, 6, 0).mode() == 0o660
  expect named(7, 7, 4, 0).acl() == acl_with(4, 4, 4, 0)
  expect named(7, 7, 0, 4) == plain(0o604)
  expect named(0, 0, 4, 4).acl() == acl_with(0, 0, 4, 4)
  expect plain(0o640).acl() == acl_of([(1, 6, no_id), (4, 4, no_id), (32, 0, no_id)])
  expect decode(1, 10, 0o640, each([3, 0, 0, 0], acl_of([(64, 4, 7)]), acl_of([(2, 4, no_id)])))
    is none
}

test "an ACL's mask isn't taken for its group's rights" {
  expect named(6, 0, 6, 0).without_acl() == plain(0o600)
  expect named(6, 4, 6, 0).without_acl() == plain(0o640)
  expect named(0, 4, 4, 4).without_acl() == plain(0o600)
}

test "another group gets only what everyone had" {
  expect plain(0o664).with_group(20) == plain(0o644, 20)
  expect plain(each(0o640, 0o604)).with_group(20) == plain(0o600, 20)
}

test "a limit keeps in those whom both let in" {
  expect plain(0o664).limited_by(plain(0o770).gate(:entering)) == plain(0o660)
  expect plain(0o664).limited_by(plain(0o750, 20).gate(:entering)) == plain(0o640, 20)
  expect plain(0o660).limited_by(plain(0o711, 20).gate(:entering)) == plain(0o660)
  expect plain(0o660).limited_by(plain(0o770, 20).gate(:entering)) == plain(0o600)
  expect named(6, 4, 6, 0).limited_by(named(4, 4, 4, 0).gate(:reading)) == named(6, 4, 6, 0)
}

test "with an unknown ACL, the group has only the rights that the others have too" {
  expect decode_with_unknown_acl(1, 10, 0o2771) == plain(0o2711)
  expect decode_with_unknown_acl(1, 10, 0o750) == plain(0o700)
  expect decode_with_unknown_acl(1, 10, 0o705) == plain(0o705)
}

test "a right isn't assured to a group whose members may be in one that's refused" {
  classes: List<Class> = [:group(20), :others]
  expect plain(0o644).assures(:group(20), classes, :reading)
  expect not plain(0o604).assures(:group(20), classes, :reading)
  expect plain(0o604, 20).assures(:others, classes, :reading)
}
