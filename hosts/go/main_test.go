package main

func Example() {
	main()
	// Output:
	// Forecast:
	// Mar  1 09:00  reef in ocean: publish r7 + reef-agency.jpg
	// Mar  1 09:00  teaser front for reef in ocean: publish blurb
	// Mar  3 09:00  reef in travel: publish r7 + reef-agency.jpg
	// Mar  3 09:00  reef in weekend: publish r7 + reef-agency.jpg
	// Mar  8 09:00  reef in ocean: replace with r7 + reef-freelance.jpg (lapsed: reef-agency.jpg)
	// Mar  8 09:00  reef in travel: replace with r7 + reef-freelance.jpg (lapsed: reef-agency.jpg)
	// Mar  8 09:00  reef in weekend: replace with r7 + reef-freelance.jpg (lapsed: reef-agency.jpg)
	// Mar 31 09:00  teaser front for reef in ocean: withdraw, as its story isn't live
	// Mar 31 09:00  reef in ocean: withdraw, as reef-agency.jpg is unlicensed (lapsed: reef-freelance.jpg)
	// Mar 31 09:00  reef in travel: withdraw, as reef-agency.jpg is unlicensed (lapsed: reef-freelance.jpg)
	// Mar 31 09:00  reef in weekend: withdraw, as reef-agency.jpg is unlicensed (lapsed: reef-freelance.jpg)
	//
	// Held at Apr  1 09:00:
	// teaser front for reef in ocean: its story isn't live
	// reef in ocean: reef-agency.jpg is unlicensed
	// reef in travel: reef-agency.jpg is unlicensed
	// reef in weekend: reef-agency.jpg is unlicensed
	//
	// Instructions:
	// Mar  1 09:00  reef in ocean: publish r7 + reef-agency.jpg
	// Mar  1 09:00  teaser front for reef in ocean: publish blurb
	// Mar  3 09:00  reef in travel: publish r7 + reef-agency.jpg
	// Mar  3 09:00  reef in weekend: publish r7 + reef-agency.jpg
	// Mar  8 09:00  reef in ocean: replace with r7 + reef-freelance.jpg
	// Mar  8 09:00  reef in travel: replace with r7 + reef-freelance.jpg
	// Mar  8 09:00  reef in weekend: replace with r7 + reef-freelance.jpg
	// Mar 31 09:00  teaser front for reef in ocean: withdraw
	// Mar 31 09:00  reef in ocean: withdraw
	// Mar 31 09:00  reef in travel: withdraw
	// Mar 31 09:00  reef in weekend: withdraw
}
