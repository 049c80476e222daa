// The panels' copies of the world. They show these, which change a few times a second, and not the
// world itself.
import ./batch { BeanId }
import ./bean { Bean }
import ./journal { Sample, Spell }
import ./tray { Section }
import ./world { World }

pub data Followed { id: BeanId, bean: Bean }

// Every batch has the same figures before its first step.
pub var report = World.new(1).report()
pub var samples = List<Sample>()
pub var spells = List<Spell>()
pub var sections = List<Section>()
pub var followed: Followed? = none

pub live is_shut = @report.phase.is_shut()

tested claim @sections.sum(section => section.beans.size) == @report.census.tray

pub fn read_from(roast: World) {
  @report = roast.report()
  @samples = roast.journal.samples
  @spells = roast.journal.spells
  @sections = tray.sections(roast.roaster.batch)
  @followed = roast.followed.map(id => Followed { id, bean: roast.roaster.batch.beans[id] })
}
