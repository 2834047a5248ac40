import test_tabs { css, open_tab }

test "every regular is drawn" with test_tabs { expect open_tab("/").count(css(".dinosaur")) == 13 }
