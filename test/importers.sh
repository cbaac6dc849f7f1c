#!/bin/sh
# Adds the package to a new project, as a user would. A program that keeps its disk in memory needs
# no grants. With one grant, a program saves a file in a real image, and a second one reads it.
set -eu
package=$PWD
project=$(mktemp -d)
trap 'rm -rf "$project"' EXIT
cd "$project"
cp "$package/package.stet" .
stet add "$package" acme/commitguard

cat > in_memory.stet <<'END'
import acme/commitguard/device { Device }
import acme/commitguard/filesystem
import acme/commitguard/journal
import acme/commitguard/plain_disk { PlainDisk }
import acme/commitguard/simulated_disk { SimulatedDisk }

fn main() {
  with PlainDisk = SimulatedDisk.new(1100) {
    journal.prepare(16)
    with Device = journal.open() {
      filesystem.format(100)
      var volume = filesystem.mount()
      volume.create_file("/todo")
      volume.commit()
      Console.print(volume.list("/")[0].name)
    }
  }
}
END
test "$(stet run in_memory.stet)" = todo

imports='import io

import acme/commitguard/device { Device }
import acme/commitguard/filesystem
import acme/commitguard/image_file { ImageFile }
import acme/commitguard/journal
import acme/commitguard/plain_disk { PlainDisk }
'

cat > writer.stet <<END
$imports
fn main() {
  file = io.open_to_write("disk.img")
  file.lock()
  file.resize(1100 * 1024)
  with PlainDisk = ImageFile.new(file) {
    journal.prepare(16)
    with Device = journal.open() {
      filesystem.format(100)
      var volume = filesystem.mount()
      volume.create_file("/todo")
      volume.write("/todo", 0, "buy milk")
      volume.commit()
    }
  }
}
END

cat > reader.stet <<END
$imports
fn main() {
  file = io.open_to_write("disk.img", create: false)
  file.lock()
  with PlainDisk = ImageFile.new(file), Device = journal.open() {
    Console.print(filesystem.mount().read("/todo", 0, 99).utf8_lossy())
  }
}
END

stet check writer.stet 2>&1 | grep package-not-granted
echo '  may use files' >> package.stet
stet run writer.stet
test "$(stet run reader.stet)" = "buy milk"

# Messages that an ordinary mount removes can still be found in an image. With wiping, none can.
cat > messages.stet <<END
$imports
fn main() {
  file = io.open_to_write("messages.img")
  file.resize(4000 * 1024)
  with PlainDisk = ImageFile.new(file) {
    journal.prepare(1024)
    with Device = journal.open() {
      filesystem.format(1100)
      var volume = filesystem.mount(wipes: not Env.args().is_empty())
      for number in 0..1000 {
        volume.create_file("/{number}")
        volume.write("/{number}", 0, "message {number}\n")
      }

      volume.commit()
      for number in 0..1000 { volume.remove("/{number}") }
      volume.commit()
    }
  }
}
END

stet run messages.stet
test "$(grep -ac message messages.img)" = 1000
stet run messages.stet -- wipe
test "$(grep -ac message messages.img)" = 0
