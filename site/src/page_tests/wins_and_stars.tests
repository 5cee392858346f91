import test_tabs { open_tab }
import ../helpers { celebrated_star, message, spell, walls }

with test_tabs

test "a win that beats par with a rare word earns the star, and is told so" {
  tab = open_tab("/?house=10")
  spell(tab, "eta")
  expect walls(tab) == "ETA EAT EATS SEATS SETS" and celebrated_star(tab) == "★ Gold star"
  expect message(tab)
    == "You lit the house with no repairs. That beats the game's best with everyday words!"
}
