fn id(number: u64) -> FolderId { FolderId { number } }

test "items are sorted by their bytes" {
  names: List<Text> = ["é", "b", "a.txt", "B", "a", "10", "9"]
  listing = Listing.of(names.map(name => Item { name, kind: :file(0) }), [])
  expect listing.entries.map(entry => listing.name(entry))
    == ["10", "9", "B", "a", "a.txt", "b", "é"]
}

test "the first of two items with one name is kept" {
  listing = Listing.of(
    [
      Item { name: "a", kind: :file(1) },
      Item { name: "b", kind: :file(2) },
      Item { name: "a", kind: :folder(id(1)) },
    ],
    [],
  )

  expect listing.entries.map(entry => (entry.kind, entry.size)) == [(:file, 1), (:file, 2)]
  expect listing.subfolders.is_empty()
}

test "folders and links are walked into, unless they lead back up" {
  listing = Listing.of(
    [
      Item { name: "plain", kind: :folder(id(2)) },
      Item { name: "linked", kind: :link(id(3)) },
      Item { name: "dangling", kind: :link(none) },
      Item { name: "itself", kind: :link(id(1)) },
      Item { name: "mounted root", kind: :folder(id(0)) },
      Item { name: "other disk", kind: :folder(FolderId { volume: 1, number: 0 }) },
    ],
    [id(0), id(1)],
  )

  names = List.filled_by(listing.subfolders.size, index => Text(listing.subfolder_name(index)))
  expect names == ["linked", "other disk", "plain"]
}

test "a draft that's used again, for pages of any size, lists just the new folder" (
  earlier: List<Item>,
  pages: List<List<Item>>,
  is_abandoned: Bool,
) {
  var draft = Draft.new()

  // A draft that has had many items is emptied in another way.
  for _ in 0..each(1, most_kept + 1) { draft.add(earlier.first_items(2)) }
  if is_abandoned { draft.clear() } else { _ = draft.finish([]) }
  for page in pages { draft.add(page) }
  expect draft.finish([id(0)]).contents()
    == Listing.of(pages.flat_map(page => page), [id(0)]).contents()
}

fn Listing.contents(self) -> (List<(Text, EntryKind, u64)>, List<FolderId>) {
  entries = @entries.map(entry => (Text(@name(entry)), entry.kind, entry.size))
  (entries, @subfolders.map(subfolder => subfolder.id))
}
