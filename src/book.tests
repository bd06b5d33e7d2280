import test_tabs { css }
import server/scenarios
import ./account { joined }
import ./main { play }

test "the book lists everyone's inquiries, newest first" with scenarios, test_tabs {
  play(() => {
    _ = joined("bo").send(Server.book.start("Zoe", "Sam"))
    tab = joined("ann").open_tab("/")
    tab.click("New inquiry")
    tab.type("One partner", " Mia ")
    tab.type("The other partner", "Leo")
    tab.click("Start inquiry")
    expect tab.texts(css("h1")) == ["Mia & Leo"]
    tab.click("Book")
    expect tab.texts(css("li")) == ["Mia & Leo (ann)", "Zoe & Sam (bo)"]
  })
}
