import test_tabs { css, open_tab }
import server/scenarios
import ./main { play }

with scenarios, test_tabs

test "a visitor tries the made-up team, whose figures follow its dice" {
  play(() => {
    tab = open_tab("/")
    tab.click("See how it works")
    tab.type("Athletes", "24")
    tab.type("Percent injured", "25")
    for _ in 0..5 {
      tab.click("Roll again")
      expect tab.count(css(".team li")) == 24 and tab.count(css(".team .injured")) == 6
      yeses = tab.count(css(".team > .face-yes")) + tab.count(css(".team > .face-truth.injured"))
      expect tab.texts(css(".team strong")).count(said => said == "Yes") == yeses

      // Of 24 answers, 4 should be forced yeses and 16 truthful.
      rate = (F64(yeses - 4) * 100.0 / 16.0).round().to_int_clamped(0, 100)
      expect tab.texts(css(".stats dt + dd")) == ["25%", "{yeses} of 24", "{rate}%"]
    }

    tab.type("Athletes", "11")
    expect tab.texts(css(".stats dt + dd"))[2] == "None" and tab.count(css(".range-bar")) == 0
    tab.click("Home")
    expect tab.is_visible("Create an account")
  })
}
