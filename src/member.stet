// The post's three machines.
import bytes { Bytes }

pub table Member | letter: Str {
  a              | "A"
  b              | "B"
  c              | "C"
}

pub const member_count = 3
pub const majority = 2

pub Member is Bytes

pub Member is Shown {
  fn text(self) -> Text { @letter }
}

pub fn Member.peers(self) -> List<Member> { Member.all.filter(other => other != self) }

expect Member.all.size == member_count and majority == member_count / 2 + 1
expect "{Member.b.peers()}" == "[A, C]"
