import system { FakeDisk }
import unix
import ./gallery { Subject, Variant }

test "a photo that changes after it's chosen stops the upload"
    with Fs, Disk, FileInfo, FileControl = FakeDisk.new(), Process = unix.FakeProcess.new() {
  variant = Variant { sku: "A", product: "K", color: none, size: none }
  photo = Photo {
    name: "K.jpg",
    subject: Subject { product: "K" },
    digest: sha256.sha256("chosen"),
    format: :jpg,
  }

  upload = Upload([Gallery.fill(variant, [photo], 1)], ["main"])
  Fs.files["photos/K.jpg"] = copy "swapped".bytes
  expect upload.write("photos", "upload") fails io.Error { reason: :changed, .. }
  expect not io.exists("upload")
}
