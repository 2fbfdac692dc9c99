// Hands a CSV file to the browser to save.
import browser

// The byte-order mark tells Excel that the file is UTF-8.
pub fn download_csv(name: Str, text: Str) { Files.download(File(["\u{feff}", text], name)) }
