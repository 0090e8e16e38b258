import test_tabs { css, open_tab }

with test_tabs

test "the pool shows nine crabs in nine shells, and the six cramped ones sweat" {
  tab = open_tab("/")
  expect tab.count(css("[data-crab]")) == 9 and tab.count(css("[data-shell]")) == 9
  expect tab.texts(css("[data-crab]:has(.sweat) .name"))
    == ["Duchess", "Barnaby", "Marge", "Juno", "Wren", "Pip"]
}
