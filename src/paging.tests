import server/scenarios { TestClient }
import ./scenes { book, with_ample_seats }

// One field of each item on every page, as in "ann bo, cy", where the second page has just Cy.
fn pages(client: TestClient, list: Str, limit: Int, field: Str) -> Text {
  var shown = List<Text>(), page = client.get("/{list}?limit={limit}")
  loop {
    items = List.filled_by(page.int_at("items.size"), n => page.text_at("items.{n}.{field}"))
    shown.push(items.join(" "))
    if page.json_at("next") == "null" { return shown.join(", ") }
    page = client.get("/{list}?limit={limit}&cursor={page.text_at("next")}")
  }
}

test "workers are paged by badge, and jobs with the newest first" with scenarios {
  with_ample_seats(manager => {
    expect pages(manager, "workers", 4, "badge") == "ann bo cy di, ed flo"
    for team in ["ann", "bo", "cy"] { _ = book(manager, team, 2, 10) }
    expect pages(manager, "jobs", 2, "title") == "cy bo, ann"
  })
}

test "a page's limit is from 1 to 200" with scenarios {
  with_ample_seats(manager => {
    for list in ["workers", "jobs"] {
      expect [200, 0, 201].map(limit => manager.get("/{list}?limit={limit}").status())
        == [200, 400, 400]
    }
  })
}
