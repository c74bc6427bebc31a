// Adding up a day one lighting at a time comes to the same as adding it up view by view.
part of single_repair

spec fn shooting_under(lighting: Lighting, views: [Camera]) -> Int {
  views.sum(it => if it.lighting == lighting { Int(it.minutes) } else { 0 })
}

spec fn work_under(lighting: Lighting, views: [Camera], studio: Studio) -> Int {
  shooting_under(lighting, views)
    + (if views.any(it => it.lighting == lighting) { studio.relight } else { 0 })
}

proof fn lightings_share_the_views(views: [Camera], studio: Studio) {
  claim studio.setup + studio.move + Lighting.all.sum(it => work_under(it, views, studio))
    == work_alone(views, studio)
}
