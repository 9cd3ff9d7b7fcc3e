// Reads the site's folder. Its path is opened afresh each time, since it may have been swapped.
import file_details
import io
import system { FileTime }
import ./documents
import ./pages { Found }

// Tells one writing of a file from another. `changed` is the time of the inode's last change, which
// moves even if the generator sets the size and the modification time to what they were.
pub data Version { inode: Int, size: Int, modified: FileTime, changed: FileTime }

pub data Listing {
  pages: Map<Text, Version> = Map(),
  problems: List<Text> = [],  // a message for each folder that couldn't be listed
}

pub data Reading {
  listing: Listing,
  build: List<Found>,
  problems: List<Text>,  // the listing's, and a message for each page that couldn't be read
}

// What doesn't count as the site being written.
pub data Leeway {
  restless: Set<Text> = Set(),     // pages that may change meanwhile
  skips_open_pages: Bool = false,  // a page that's open for writing is only reported
}

// The site changed while it was being read, so what was read may be a mix of two builds.
pub data BeingWritten {}

// Generators and rsync give hidden names to what they haven't finished.
pub fn is_hidden(path: Str) -> Bool { path.starts_with(".") or path.contains("/.") }

pub fn is_page(path: Str) -> Bool {
  name = path.lower_ascii()
  not is_hidden(path) and [".html", ".htm", ".xhtml"].any(ending => name.ends_with(ending))
}

pub fn list(top: Path) -> Listing { list_in(io.Folder.open_to_read(top)) }

fn list_in(folder: io.Folder) -> Listing {
  var listing = Listing {}
  entries = folder.walk(enter: path => not is_hidden(path), on_failure: (_, failure) => {
    if failure.reason is not :denied { fail failure }
    listing.problems.push("{failure}")
  })

  for entry in entries {
    if entry.stat.kind is not :file or not is_page(entry.name) { continue }
    file = file_details.metadata_in(folder, entry.name) else continue
    listing.pages[entry.name] = Version {
      inode: file.inode,
      size: file.size,
      modified: file.modified,
      changed: file.changed,
    }
  }

  listing
}

// The paths of the pages that were written, added or removed between two listings.
pub fn differences(before: Map<Text, Version>, after: Map<Text, Version>) -> Set<Text> {
  var paths = Set<Text>()
  for path, version in after {
    if before.get(path) != version { paths.add(path) }
  }

  for path, _ in before {
    if not after.has(path) { paths.add(path) }
  }

  paths
}

pub fn read_build(top: Path, leeway: Leeway = Leeway {}) -> Reading {
  folder = io.Folder.open_to_read(top)
  listing = list_in(folder)
  var build = List<Found>(), problems = copy listing.problems
  for path, version in listing.pages {
    source = read_page(folder, path) catch io.Error(failure) {
      if failure.reason is :busy and not leeway.skips_open_pages { fail BeingWritten {} }

      // A failing disk says nothing of whether the page is there, so then nothing is recorded.
      if failure.reason is not :denied | :busy { fail failure }
      problems.push("{failure}")
      continue
    }

    document = documents.parse(source, is_xhtml: path.lower_ascii().ends_with(".xhtml"))

    // A file with no text is a page that has vanished, and not one whose advice was all withdrawn.
    if document.blocks.is_empty() { continue }
    build.push(Found { path, written: version.modified.moment(), document })
  }

  if not leeway.restless.has_all(differences(listing.pages, list(top).pages)) {
    fail BeingWritten {}
  }

  Reading { listing, build, problems }
}

fn read_page(folder: io.Folder, path: Str) -> List<u8> {
  if folder.is_open_for_writing(path) == true { fail folder.error(path, :busy) }
  folder.read(path) catch io.Error { reason: :missing | :changed, .. } { fail BeingWritten {} }
}
