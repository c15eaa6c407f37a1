test "a choice that was saved with one tray becomes an order of that tray" {
  saved = ChoiceV1 { tray_id: "eggs", stop_id: "erie", lead: 20, compartment: "7", note: "No nuts" }
  expect Choice.upgrade(saved)
    == Choice { tray_ids: ["eggs"], stop_id: "erie", lead: 20, compartment: "7", note: "No nuts" }
}
