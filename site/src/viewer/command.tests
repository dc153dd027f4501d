// The page's tests press whichever key a command names, so this says which those are.
test "each command has its own key" {
  expect Command.all.map(command => command.keys).join(" ") == "p h l f i m left right down up"
}
