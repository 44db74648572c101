// Sets up a shop on a simulated machine, and runs the real main there.
import server/scenarios { CommandResult, main_host, run_command, write_file }
import ../main

// All that's on the disk when a test starts. Files are named as they are in the photo folder.
pub data Shop {
  header: Text = "sku,product,color,size",
  rows: List<Text>,
  synonyms: List<Text> = usual_synonyms,
  photos: List<Text>,                    // No two of these have the same contents.
  copies: List<(Text, Text)> = [],       // A name, and the photo that it's a copy of.
  other_files: List<(Text, Text)> = [],  // A name, and the text that it holds.
}

pub const usual_synonyms: List<Text> = [
  "view,main,depan", "view,back,belakang", "color,red,merah", "color,blue,biru",
]

pub const red_and_blue: List<Text> = ["KM01-R,KM01,merah,", "KM01-B,KM01,biru,"]

// For tests that need any shop with something to stage. Red is ready with a gap, blue is held back,
// and one photo is unused.
pub const shirts = Shop {
  rows: ["K1-R,K1,Red,M", "K1-B,K1,Blue,M"],
  synonyms: ["color,red,merah", "view,main,depan", "view,side", "view,back,belakang"],
  photos: ["K1 merah depan.jpg", "K1/belakang.gif", "K1 marun.gif"],
}

pub const shirt_code = "514e992d13a806e5"

pub fn Shop.run(self, scene: fn()) {
  scenarios.run(main.main, autostart: false, () => {
    write_file("catalog.csv", "{@header}\n{@rows.join("\n")}\n")
    write_file("synonyms.csv", "{@synonyms.join("\n")}\n")
    for name in @photos { write_file("photos/{name}", @contents_of(name)) }
    for (name, original) in @copies { write_file("photos/{name}", @contents_of(original)) }
    for (name, text) in @other_files { write_file("photos/{name}", text) }
    scene()
  })
}

// The contents go by the photo's place in the list, so reordering it changes the approval code.
pub fn Shop.contents_of(self, photo: Str) -> Text {
  index = @photos.find(photo) else panic("the shop has that photo")
  picture("number {index + 1}")
}

pub fn Shop.check_preview(self, expected: Str, options: Str = "") {
  @run(() => { expect preview_with(options) == printed(expected) })
}

// Returns the contents of a picture, which differ for each label.
pub fn picture(label: Str) -> Text { "GIF89a picture {label}" }

pub const inputs = "--catalog catalog.csv --synonyms synonyms.csv --photos photos"

pub const stage_shirts_to = "stage {inputs} --approve {shirt_code} --out"

pub fn preview_with(options: Str = "") -> CommandResult {
  run_command("preview {inputs} {options}")
}

// Stages into the folder "upload".
pub fn stage_with(code: Str, options: Str = "") -> CommandResult {
  run_command("stage {inputs} --approve {code} --out upload {options}")
}

pub fn skipping(names: [Text]) -> Text { names.map(name => "--skip '{name}'").join(" ") }

pub fn approval_code(preview: CommandResult) -> Text {
  preview.stdout.words().last() else panic("the preview ends with its code")
}

pub fn printed(stdout: Str) -> CommandResult { CommandResult { stdout } }

pub fn refusal(exit_code: Int, message: Str) -> CommandResult {
  CommandResult { exit_code, stderr: "galleries: {message}\n" }
}

pub fn not_approved() -> CommandResult {
  refusal(1, "these aren't the galleries that were approved, so preview them again")
}

pub fn all_files() -> Map<Text, List<u8>> { main_host().edit_disk(disk => copy disk.files) }

pub fn has_folder(path: Str) -> Bool { main_host().edit_disk(disk => disk.folders.has(path)) }
