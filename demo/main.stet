// Compares five made-up campaigns, and chooses the three that reach the most people together.
import audience { Sketch, Snapshot }

// Real visitor numbers would come from an ad server's log. Here each campaign has a range of them.
data Campaign { name: Text, from: Size, to: Size }

const campaigns: List<Campaign> = [
  Campaign { name: "video", from: 0, to: 300_000 },
  Campaign { name: "search", from: 200_000, to: 420_000 },
  Campaign { name: "banners", from: 20_000, to: 280_000 },
  Campaign { name: "podcast", from: 419_000, to: 480_000 },
  Campaign { name: "newsletter", from: 500_000, to: 502_500 },
]

fn audience_of(campaign: Campaign) -> Snapshot {
  var sketch = Sketch.new()
  for visitor in campaign.from..campaign.to { sketch.add(u64(visitor)) }
  sketch.snapshot()
}

fn main() {
  audiences = campaigns.map(campaign => audience_of(campaign))
  for at, campaign in campaigns { Console.print("{campaign.name}: {audiences[at].estimate()}") }

  (video, search, podcast) = (audiences[0], audiences[1], audiences[3])
  Console.print("\nvideo or search: {video.union(search).estimate()}")
  Console.print("video and search: {video.intersection(search).estimate()}")
  Console.print("video but not search: {video.difference(search).estimate()}")
  Console.print("search and podcast: {search.intersection(podcast).estimate()}")

  Console.print("\nShortlist:")
  for pick in audience.shortlist(audiences, 3) {
    Console.print("{campaigns[pick.campaign].name} adds {pick.gain}, to reach {pick.reach}")
  }
}
