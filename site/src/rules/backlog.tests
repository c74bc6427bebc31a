import ./examples { front, side, sofa }
import ./listing { Attachment }

test "listings that look alike in a view wait for the same picture" {
  listings = [
    Listing { variant: sofa(1, 1, 1), attachments: [Attachment { camera: side.id }] },
    Listing { variant: sofa(1, 1, 2), is_available: false },
    Listing { variant: sofa(2, 1, 1) },
  ]
  backlog = Backlog(listings, [front, side])
  expect backlog.needs == [
    Need { camera: front, listings: [0, 1], sofas: [0] },
    Need { camera: front, listings: [2], sofas: [2] },
    Need { camera: side, listings: [1], sofas: [] },
  ]
  expect backlog.needs_of == [[0], [0, 2], [1]]
  expect backlog.repairable == [0, 2]
}
