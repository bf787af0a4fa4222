// The page: the canvas, with the controls laid over it.
import extra/zoomable/buttons
import widgets/tooltips
import ./crosshair { Crosshair }
import ./drop { Drop }
import ./hand { Hillside, WaterHandle }
import ./hill { Hill, PackedHill }
import ./keys
import ./lamps { Lamps }
import ./readout { Readout }
import ./session
import ./toolbar { Toolbar }
import ./water { Water }
import ./world { PackedWorld, World }

// Nothing moves stone but a drop's own step, so its claims cover the whole page.
claim never uses Hill.dissolve except [Drop.step]
claim never uses Hill.deposit except [Drop.step]
claim never uses Hill.carry_out except [Drop.step]

// A drop trades stone only by the two methods that can't reach through clay.
claim never uses Hill.dissolve except [Drop.dissolve]
claim never uses Hill.deposit except [Drop.deposit]

// Nothing gets round the claims by putting a new hill, drop or set of lamps in an old one's place.
claim never uses Hill.new except [World.new]
claim never uses Drop.new except [Water.add]
claim never uses Lamps.new except [World.new]
claim never uses PackedHill.unpack except [PackedWorld.unpack]

view Page() {
  <main class="dark" on.keydown={keys.press(event)}>
    <Hillside/>
    if session.has_gpu == false {
      <p class="alert">"This page needs WebGPU."</p>
    } else {
      <Readout/>
      <div class="water-rail"><WaterHandle/></div>
      <Toolbar/>
      <div class="zoom">
        <buttons.Buttons
          can_zoom_in={session.eye.can_zoom_in()}
          can_zoom_out={session.eye.can_zoom_out()}
          on.zoom={session.zoom_by(value)}
        />
      </div>
      <Crosshair/>
    }
    <tooltips.Tooltips/>
  </main>
}
