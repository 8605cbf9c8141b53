// Each account has one role, which is saved as its rank (`user.role`). Visitors have no account.

// The gap between the ranks is for later roles, since a saved rank can't change its meaning.
pub table Role | rank: Int | label: Str {
  staff        | 0         | "Service staff"
  editor       | 5         | "Editor"
}

pub fn with_rank(rank: Int) -> Role {
  if rank >= Role.editor.rank { :editor } else { :staff }
}
