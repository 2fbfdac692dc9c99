import ./helpers { ShopSketch, shop_in, shops_from }

const headings = "Name,Neighborhood,Units sold a week,Shelf space"

fn problems(text: Str) -> List<Text> { read(text, []).problems }

test "shops read back as they were written" (sketches: List<ShopSketch>) {
  awkward = Shop { ..shop_in("=Café \"Hill\", East", 99, :weekly), name: "+1; Mart" }
  shops = (shops_from(sketches) + [awkward]).filter_map(shop => Entry.of(shop).to_shop(0))
  expect read(write(shops), []) == Reading { shops }
}

test "cells that are pasted from a spreadsheet can be in any order, among others" {
  text = "SHELF\tPhone\t Shop \tArea\tSales\tClosed\n40\t555\tAlba\tHarbor\t30\tSundays, tues\n\t\t\t\t\t\n"
  expect problems(text) == ["Row 2: “Sundays” isn't a day of the week."]
  expect read(text.replace("Sundays", "Sunday"), []).shops == [
    Shop {
      id: 0,
      name: "Alba",
      neighborhood: "Harbor",
      weekly_sales: 30,
      shelf: 40,
      closed: [:tuesday, :sunday],
    },
  ]
}

test "a known shop keeps what the file doesn't mention" {
  known = Shop { ..shop_in("Harbor", 7, :monthly, minutes: 25), closed: [:friday] }
  expect read("{headings}\nShop 7,Harbor,3,4", [known]).shops
    == [Shop { ..known, weekly_sales: 3, shelf: 4 }]
}

test "each bad row is named" {
  expect problems(
    "{headings},Visits\nA,H,1,1,\nB,H,x,1\n\nC,H,1,1,daily\na,h,2,2\nD,H,1,200,5,weekly"
  )
    == [
      "Row 3: Sales must be a whole number from 0 to 100,000.",
      "Row 5: Visits must be weekly, fortnightly, monthly or blank.",
      "Row 6: a is listed twice.",
      "Row 7: It has more cells than there are headings.",
    ]
}

test "a file that isn't a list of shops is refused" {
  expect problems("") == ["There are no shops under the headings."]
  expect problems("Name,Area,Sales\nA,H,1") == ["The first row needs the heading “Shelf space”."]
  expect problems("{headings},Sales\nA,H,1,1,1") == ["Two columns are for “Units sold a week”."]
  expect problems("{headings}\n\"A,H,1,1").size == 1
  expect problems("{headings}\n{"A,H,x,1\n".repeat(2001)}") == ["There are more than 2,000 rows."]
}

test "any text gives shops or a reason" (text: Text) {
  expect read(text, []) != Reading {} and read("{headings}\n{text}", []) != Reading {}
}
