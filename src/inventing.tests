fn told(min_bytes: Size, seed: Int) -> List<Text> {
  var stories = List<Text>()
  invent(min_bytes, seed, story => stories.push(story.utf8_lossy()))
  stories
}

test "it stops at the first story that reaches the size" (min_bytes: u16, seed: Int) {
  stories = told(min_bytes, seed)
  size = stories.sum(story => story.size)
  expect size >= min_bytes
  if stories.last() is some(last) { expect size - last.size < min_bytes }
  expect stories.all(story => story.contains("Once upon a time") and story.ends_with(".\n\n"))
}

test "a seed repeats its stories, and they vary" {
  expect told(5000, 1) == told(5000, 1)
  expect told(5000, 1) != told(5000, 2)
  expect Set.of(told(5000, 1)).size == told(5000, 1).size
}
