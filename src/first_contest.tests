// Follows the example in README.md, so change the two together.
import test_tabs { css, open_tab }
import server/scenarios { becomes_true, wait }
import ./helpers/accounts { join_by_form, sign_in_by_form }
import ./main { play }

test "a newcomer gets from an empty server to a first weight on the board"
    with scenarios, test_tabs {
  play(() => {
    office = open_tab("/")
    sign_in_by_form(office, "admin", "a-password")
    office.click("Open a season")
    office.type("Name", "Summer")
    office.type("Closes at", "2027-03-08T18:00")
    office.click("Open it")

    ann = open_tab("/", browser: "private")
    join_by_form(ann, "Ann")
    ann.click("Enter this season")
    ann.click("Declare attempt 1 of 3")
    ann.click("Declare")

    office.click(css("nav a[href='/scale']"))
    wait(1s)
    office.type("Weight for Ann", "1284")
    office.click("Weigh Ann")
    office.click("Enter 1,284 g")
    row = css("tbody :is(.name, .weight, .left, .marks)")
    expect becomes_true(5s, () => ann.texts(row) == ["Ann", "1,284 g", "2 left", "Leader"])
  })
}
