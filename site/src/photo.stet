// A pot's photo: looking at it closely, and adding one.
import browser
import calls
import icons { Icon }
import uploads
import extra/zoomable { Zoomable }
import widgets/dialog
import ../../src/photos
import ../../src/shelf { PotCard }
import ./pot_parts { PotImage, PotPicture }

const longest_side = 1_400

// The picture that someone judges a surface by, so a drawing mustn't pass for the real thing.
pub view PictureToJudge(pot: PotCard) {
  var is_open = false

  if pot.photo_version is none {
    <div class="no-photo"><PotPicture pot={pot}/><span class="badge">"No photo yet"</span></div>
  } else {
    <button
      class="plain enlarge"
      aria-label="Look closely at {pot.name}"
      on.click={@is_open = true}
    >
      <PotPicture pot={pot}/>
    </button>
  }
  if @is_open {
    <dialog.Dialog class="close-up" aria-label={pot.name} on.close={@is_open = false}>
      <div class="row">
        <h2>{pot.name}</h2>
        <button class="end" on.click={@is_open = false}>"Close"</button>
      </div>
      <div class="frame">
        <Zoomable label="The photo" fills={true}><PotImage pot={pot}/></Zoomable>
      </div>
    </dialog.Dialog>
  }
}

pub view PhotoButtons(pot: PotCard, is_evidence_fixed: Bool) {
  if is_evidence_fixed and pot.photo_version is not none {
    <small class="muted">
      "This pot has been rated, so its photo is fixed. If it's wrong, ask a kiln leader to correct it."
    </small>
  } else {
    <div class="row">
      // Uploads can overtake each other, and a pot keeps whichever photo arrives last.
      <uploads.FileButton
        accept="image/*"
        multiple={false}
        disabled={uploads.is_sending(pot.id)}
        on.files={for file in value { attach(file, pot.id) }}
      >
        <Icon name={icons.camera}/>
        if pot.photo_version is none { "Add a photo" } else { "New photo" }
      </uploads.FileButton>
      if pot.photo_version is some(version) {
        <RemovePhotoButton pot_id={pot.id} version={version} key={version}/>
      }
    </div>
    if is_evidence_fixed {
      <small class="muted">
        "This pot has been rated, so once it has a photo, only a kiln leader can correct that."
      </small>
    }
  }

  // This stays when the buttons go, to say why a photo that was on its way has been refused.
  <uploads.UploadList group={pot.id}/>
}

view RemovePhotoButton(pot_id: Text, version: Text) {
  live decision = calls.deciding_on(version)

  <button
    class="ghost"
    on.click={
      if await dialog.confirm("Remove this photo?", accept: "Remove it", is_destructive: true) {
        await Server.photos.remove(pot_id, @decision.seen)
      }
    }
  >
    "Remove photo"
  </button>
}

action attach(file: File, pot_id: Text) {
  overlap if running

  _ = await uploads.send(file, () => {
    smaller = await shrink(file) catch _ {
      fail calls.invalid("That file can't be read as a picture. Try a JPEG or a PNG.")
    }

    await Server.photos.attach(pot_id, smaller)
  }, group: pot_id)
}

// Redrawing a photo also leaves behind what its file says about where it was taken.
fn shrink(file: File) -> File {
  bitmap = await window.create_image_bitmap(file)
  longest = max(longest_side, max(bitmap.width, bitmap.height))
  width = max(1, bitmap.width * longest_side / longest)
  height = max(1, bitmap.height * longest_side / longest)
  canvas = OffscreenCanvas(width, height)
  pen = canvas.get_context("2d") else panic("a new canvas has a 2D context")
  pen.fill_style = "white"  // A JPEG can't be transparent.
  pen.fill_rect(0, 0, width, height)
  pen.draw_image(bitmap, 0, 0, width, height)
  jpeg = await canvas.convert_to_blob(type: "image/jpeg", quality: 0.85)
  File([jpeg], "pot.jpg", type: "image/jpeg")
}
