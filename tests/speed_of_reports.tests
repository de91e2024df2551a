// Describing files and reporting on them mustn't take time for every pair of files, or fail on a
// long chain. These tests are large enough that code which did would reach a test's limit.
import remake { FileSystem }
import ./collage { watermarked_tiles }
import ./helpers { chain_on_a_full_disk, chain_with_a_new_photo, numbered, poster_with_proofs }

const many = 100_000

fn total_size(files: FileSystem) -> Int {
  files.list().sum(name => files.info(name)?.size else panic("it was listed"))
}

test "describing a tile takes no time for its mosaic's thumbnails" {
  files = watermarked_tiles(40_000)
  expect total_size(files) == 320_012
  expect files.rebuild_work("tile 0") == 40_007
  expect files.rebuild_work("photo") is none and files.rebuild_work("nothing") is none
}

test "describing a link takes no time for those before it" {
  expect total_size(chain_on_a_full_disk()) == 799_992
}

test "a long chain is reported as out of date, and as made from its photo" {
  links = numbered("link", many)
  (files, photo) = chain_with_a_new_photo(links)
  expect files.out_of_date() == links.sorted() and files.made_from(photo) == links.sorted()
}

test "a file's many old versions are reported, and so are the proofs that keep them" {
  proofs = numbered("proof", many)
  files = poster_with_proofs(proofs)
  kept = files.old_versions()
  expect kept.size == many - 1 and kept.all(version => version.file == "poster")
  expect files.out_of_date() == proofs[..many - 1].sorted()
}
