import test_tabs { css, open_tab }

test "the rules say who wins ties, who fits a flap and who wades" with test_tabs {
  tab = open_tab("/")
  tab.click("Rules")
  expect tab.texts(css("[aria-label='Pecking order'] li")).join(" ")
    == "Homework Dog Vacuum Sock Cat Sandwich Duck Grandpa"
  expect tab.texts(css("[aria-label='Small things'] li")).join(" ")
    == "Homework Sock Cat Sandwich Duck"
  expect tab.texts(css("[aria-label='Waders'] li")).join(" ") == "Dog Sock Duck Grandpa"
}
