test verdict {
  4, 5 => "That beats the innkeeper, who needs 5."
  5, 5 => "That’s just what the innkeeper needs."
  6, 5 => "The innkeeper can do it for 5."
}
