// Scenes for getting from one screen to another.
import test_tabs { css }
import server/scenarios
import ../share/house { several }
import ./claims
import ./rounds { open_round }
import ./village { in_village }

test "the Round link leads back to the first screen" with scenarios, test_tabs {
  in_village(v => {
    tab = v.ann.open_tab("/streets")
    tab.click("Round")
    expect tab.address() == "/" and tab.texts(css("header nav [aria-current]")) == ["Round"]
  })
}

test "each link in the header leads to its screen, and is marked there" with scenarios, test_tabs {
  in_village(v => {
    tab = v.office.open_tab("/account")
    sections = [
      ("Round", "Spring"), ("Streets", "Streets"), ("Reports", "Reports"), ("Issues", "Issues"),
      ("Addresses", "Addresses"), ("People", "People"),
    ]
    expect tab.count(css("header nav a")) == sections.size
    for (link, heading) in sections {
      tab.click(css("header nav a", text: link))
      expect tab.texts(css("h1")) == [heading]
        and tab.texts(css("header nav [aria-current]")) == [link]
    }
  })
}

// A link whose address can't be built is drawn without one, and only panics once it's pressed.
test "every link on every screen has an address" with scenarios, test_tabs {
  in_village(v => {
    v.office.send(Server.rounds.close(v.round))
    if each(true, false) {
      summer = open_round(v.office, "Summer")
      v.office.send(Server.claims.add(summer, v.mill, several("1 3")))
    }

    tab = v.office.open_tab("/")
    screens = "/ /streets /reports /issues /issues/{v.round} /addresses /people /account"
    for address in "{screens} /walk/{v.round} /forgot-password /reset /nowhere".words() {
      tab.visit(address)
      expect tab.count(css("a[href]")) > 0 and tab.texts(css("a:not([href])")).is_empty()
    }
  })
}
