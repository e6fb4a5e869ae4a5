expect ["Son", "Daur.", "Grandson", "Step-daughter", "Wife's Sister", "Mother in law"].all(
  relation => Role.of(relation) == Role { is_wife: false, is_in_family: true }
)

expect ["Servant", "Lodger", "Prisoner", "Mason"].all(
  relation => Role.of(relation) == Role { is_wife: false, is_in_family: false }
)
