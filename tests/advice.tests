// Checks README.md's advice on labels, and the leaks that it warns of.

import hush { public, secret, visitor }

test "visitor text shows in the length, and the same text as a secret doesn't" {
  (declined, accepted) = ("Your card was declined", "Your card was accepted")
  expect hush.pack([public(declined), visitor(declined)]).size == 24
  expect hush.pack([public(declined), visitor(accepted)]).size == 29
  expect hush.pack([public(declined), secret(declined)]).size
    == hush.pack([public(declined), secret(accepted)]).size
}
