// The picture that a listing shows in one view, beside the sofa that it really sells.
import ../rules/audit { Finding }
import ../rules/borrowing { Picture }
import ../rules/camera { Camera }
import ../rules/variant { mismatches }
import ../sketch/sketch { Sketch }
import ../store
import ./photos { Photo }

pub view Comparison(finding: Finding, camera: Camera, picture: Picture?) {
  <div class="comparison">
    <figure class="shown">
      if picture is some(found) {
        shown = store.catalog.range.sofa(found.shot.variant)
        wrong = mismatches(camera.reveals, found.shot.variant, finding.listing.variant)
        <div class="frame">
          <Sketch sofa={shown} reveals={camera.reveals} wrong={wrong}/>
          <RealPhoto picture={found}/>
        </div>
        <figcaption>
          <span class="eyebrow">"Shoppers see"</span>
          for feature in camera.reveals.features() key feature {
            <span class.wrong={wrong.has(feature)}>{shown.name_of(feature)}</span>
          }
        </figcaption>
      } else {
        <div class="gap">"No picture"</div>
        <figcaption><span class="eyebrow">"Shoppers see"</span><span>"Nothing"</span></figcaption>
      }
    </figure>
    <figure class="sold">
      <Sketch sofa={finding.sofa} reveals={camera.reveals}/>
      <figcaption>
        <span class="eyebrow">"They get"</span>
        for feature in camera.reveals.features() key feature {
          <span>{finding.sofa.name_of(feature)}</span>
        }
      </figcaption>
    </figure>
  </div>
}

view RealPhoto(picture: Picture) {
  attachment =
    store.catalog.node(picture.owner)?.listing()?.attachment(picture.shot.camera) else return

  if attachment.file is some(key) { <Photo stored_as={key} name={attachment.name}/> }
}

// The same for the first of a listing's views that goes wrong.
pub view FirstFault(finding: Finding) {
  at = finding.gallery.telling_view()
  camera = store.catalog.cameras.get(at) else return

  <Comparison finding={finding} camera={camera} picture={finding.gallery.showings[at].picture}/>
}
