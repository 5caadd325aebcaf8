import test_tabs { css, open_tab }

with test_tabs

test "the lane has its six shops" { expect open_tab("/").count(css(".sign")) == 6 }
