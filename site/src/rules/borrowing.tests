import ./examples { close_up, front, shot, side, sofa }

const sold = sofa(1, 1, 1)
const here: Trail = [10, 20, 30]

fn picture(variant: Variant, camera: Camera, trail: Trail) -> Picture {
  Picture { shot: shot(variant, camera), owner: trail[trail.size - 1], trail }
}

test "distance counts the steps up to a shared group and down again" {
  expect distance(here, here) == 0
  expect distance(here, [10, 20, 31]) == 2
  expect distance(here, [10, 21, 32]) == 4
  expect distance(here, [10, 33]) == 3
  expect distance(here, [34]) == 4
}

test "a far picture that's accurate beats a sibling's that isn't" {
  sibling = picture(sofa(1, 1, 2), side, [10, 20, 31])
  cousin = picture(sofa(2, 1, 1), side, [11, 22, 35])
  expect borrow(sold, here, side, [sibling, cousin]) == 1
}

test "the nearer of two accurate pictures is borrowed" {
  far = picture(sofa(2, 1, 1), side, [11, 22, 35])
  near = picture(sofa(3, 1, 1), side, [10, 21, 32])
  expect borrow(sold, here, side, [far, near]) == 1
}

test "with no accurate picture, nearness comes first and then fewer mistakes" {
  far = picture(sofa(1, 1, 2), side, [11, 22, 35])
  all_wrong = picture(sofa(1, 2, 2), side, [10, 20, 31])
  half_wrong = picture(sofa(1, 2, 1), side, [10, 20, 32])
  expect borrow(sold, here, side, [far, all_wrong]) == 1
  expect borrow(sold, here, side, [far, all_wrong, half_wrong]) == 2
}

test "a picture from another view is never borrowed" {
  expect borrow(sold, here, side, [picture(sold, front, here)]) is none
  expect borrow(sold, here, side, []) is none
}

test "a listing is accurate only if all of its views are" {
  pictures = [picture(sold, front, here), picture(sofa(1, 1, 2), side, [31])]
  expect gallery(sold, here, [front], pictures).verdict == :accurate
  expect gallery(sold, here, [front, close_up], pictures).verdict == :missing
  all = gallery(sold, here, [front, side, close_up], pictures)
  expect all.verdict == :misleading
  expect all.showings.map(it => it.verdict) == [:accurate, :misleading, :missing]
}
