test "each story's evidence gives the date of its era" {
  for story in all_stories { expect story.evidence.contains(story.era().date) }
}

test "no two stories share a cause, and no cause lasts until today" {
  expect Set.of(all_stories.map(story => story.cause)).size == all_stories.size
  expect all_stories.all(story => story.era() != :today)
}
